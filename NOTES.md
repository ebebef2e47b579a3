# Notes

## Open questions
- **How far do the terms reach?** Textbook charts stop at blood relatives, but a wedding has in-laws. Here the spouse of an aunt or uncle is named as the pattern would suggest (an Iroquois father's brother's wife is a "mother"), the "-in-law" words have their narrow English meanings, and anyone more distant has no term at all.
- **Should progress be saved?** The spec doesn't ask for it, so the program touches no files. Any level can be started directly instead.

## Rules that must always hold
1. Nobody lies: every remark is true in its speaker's own pattern.
2. Each puzzle has exactly one seating that fits every remark, and I can reach it from a blank tree without guessing.
3. A hint never misleads me. It follows from what's on the screen, it explains its term, and there's always one to be had.
4. The light shows everyone that a term could mean from a chair, and nobody else.
5. Two guests never share a chair, and I win exactly when my seating fits every remark.
6. One slip of a finger never costs me my work.
