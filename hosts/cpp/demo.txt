Statement of Claim: 1–3
Defence: 4–5
Reply: 5A–5B
Letter of 3 May: 6 (withdrawn)
Charterparty: 7–9

Cited: 7, 8, 9 (replaced)

From 1-CD8E3A67 to 2-F8398474:
Insert the 2 pages 5A–5B after 5 in Pleadings.
Remove page 6 from Exhibits.
Insert page 7A after 7 in Exhibits.
Replace page 9 in Exhibits.
Replace the index.
