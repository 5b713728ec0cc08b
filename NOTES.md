# Notes

## Open questions about the spec
There are none.

## Rules that must always hold
1. Every listed permit that was issued before the file's cutoff gets the right answer: a revoked one never passes, and a valid one is never called revoked.
2. A permit is "newer" if it was issued at or after the file's cutoff. It's reported as not covered until an exception names it, even if it's in the lists.
3. A permit's latest exception always overrides the filters, and changes no other permit's answer.
4. A build always ends. If layers stop shrinking the mistakes, the remaining numbers are stored exactly.
5. A damaged download is refused, and never crashes the checker.
6. A revocation is never undone by an exception table that's out of date, has diverged or was made for another file.
7. The file is small: it grows with the smaller group, and hardly at all with the larger.
8. A table that's refused as out of date holds no change that the checker lacks, so it's always safe to ignore.
9. As long as the register keeps recording in one table, no checker is told that it has diverged, in whatever order the tables arrive.
10. A table is accepted just when it's for the checker's file and begins with all of the checker's changes. A refused one changes no answer.

## Other rules
- If the two groups are the same size, the first layer holds the revoked one.
- Layers stop at the first one that would let through all the numbers that it's meant to stop. The numbers that it would have held are stored exactly, and can be read from the file, as can those in an exception table.
- The order of the lists doesn't change the file.
- A number may be repeated within its list, and counts once toward its group's size. Repeats in the smaller group don't change the file. Each time that they double the larger group's list, they add up to about 1.5 bits for each number of the smaller.
- The empty text is a number like any other.
- Recording the status that a table already gives a permit adds nothing to it.
- A file or a table in a format other than version 1 is refused, and the failure gives its version.
