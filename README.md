# Fair Shares of Committees

Rounds party shares across all committees at once. SPEC.md describes it, and NOTES.md has its rules.
