# Notes

## Open questions about the spec
- **Must a count that's too large for a double be exact?** The spec says that a whole number that's off by one always fails, but no spreadsheet can hold COMBIN(100,50). Today an output that's written out to its units digit has to be exact, however large. Only one that stops short of it, such as 1.00891344545564E+29, for a count above 2^53, is held to the tolerance. It too fails if it's off by exactly one.
- **Which arguments are invalid?** Spreadsheets disagree at the edges, and the spec names none. README.md lists the choices. An inverse follows the spec's words, so a target of 0 gives 0, where some products give an error.
- **How large may a case be?** The spec sets no limit, but one cell can ask for a fraction that no machine could hold. So a case that's over `--max-work` is reported as not computed, and the other cases go on. The user can raise it.

## What must always hold
1. A reference answer is the exact value of the formula as I typed it: 0.1 is one tenth.
2. A printed answer is the exact answer, rounded once.
3. An inverse is the smallest count whose cumulative chance reaches the target.
4. A whole-number answer that's off by one fails, whatever the tolerance.
5. An output never gets credit for more correct digits than it has, and one that's within the tolerance isn't failed, unless it has to be exact.
6. A case that couldn't be checked never counts as a pass.
7. The cases that are generated around a jump really are on either side of it.
