Tab 1, Statement of Claim: A/1–A/3
Tab 2, Defence: A/4–A/5
Tab 3, Reply: A/6–A/7
Tab 1, Letter of 3 May: B/1 (withdrawn)
Tab 2, Charterparty: B/2–B/4

Cited: B/2 (tab 2), B/3 (tab 2), B/4 (tab 2, replaced)

From 1-94366767 to 2-880FB7FF:
Insert the 2 pages A/6–A/7 (tab 3) after A/5 in Pleadings.
Remove page B/1 (tab 1) from Exhibits.
Insert page B/2A (tab 2) after B/2 in Exhibits.
Replace page B/4 (tab 2) in Exhibits.
Replace the index.
