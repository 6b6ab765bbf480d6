# Copper Track Duel

An HTTP service for a correspondence game of laying tracks on a two-sided circuit board. SPEC.md
describes it, and NOTES.md has its rules.
