# Hearing bundle page numbers
A library, called from C++, that labels the pages of a hearing bundle. SPEC.md describes it, and
NOTES.md lists its rules.
