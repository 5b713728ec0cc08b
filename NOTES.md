# Notes

## Open questions about the spec
- **What makes a permit "newer"?** Filters can't tell a number that they've never seen from one that they have, and the spec doesn't say that numbers are issued in order. So a file has a cutoff time, and a check takes the permit's issue time along with its number. That assumes that an inspector can read the time, or at least the date, from the permit. Of 10,000 new permits that were shown with an earlier time, 99% passed as valid, with 1% of the register revoked.
- **What if a listed permit was issued at or after the cutoff?** That happens when the cutoff is midnight and the lists are taken at noon. The spec and rule 1 give every known permit its answer, but this one is reported as not covered, even if it's revoked, until an exception names it. To refuse such lists, `build` would need each permit's issue time.
- **Should a forged permit be noticed?** The spec speaks only of issued permits. A number that was never issued, shown with a time before the cutoff, gets an arbitrary answer, which is usually the larger group's. So a revoked permit whose number is mistyped nearly always passes. Noticing it would take a file that grows with every valid permit.
- **Who vouches for a download?** The spec doesn't say. Files and tables have a checksum against damage, and no signature.
- **May two builds share a cutoff?** They may today, and nothing says which is later. They can even give the same bytes. If the register then starts an empty table, a checker that opens the file afresh accepts the old build's tables, and one of those can undo a revocation. README.md says how to avoid that. A build number in the file would rule it out, but takes a new argument and a new format.

## Rules that must always hold
1. Every permit known at build time gets the right answer: a revoked one never passes, and a valid one is never called revoked.
2. A permit issued since the build is reported as not covered, unless an exception names it.
3. A permit's latest exception always overrides the filters, and changes no other permit's answer.
4. A build always ends. If layers stop shrinking the mistakes, the remaining numbers are stored exactly.
5. A damaged download is refused, and never crashes the checker.
6. A revocation is never undone by an exception table that's out of date, has diverged or was made for another file.
7. The file is small: it grows with the smaller group, and hardly at all with the larger.
8. A table that's refused as out of date holds no change that the checker lacks, so it's always safe to ignore.
9. As long as the register keeps recording in one table, no checker is told that it has diverged, in whatever order the tables arrive.
10. A table is accepted just when it's for the checker's file and begins with all of the checker's changes. A refused one changes no answer.

## Other rules
- If the two groups are the same size, the first layer holds the revoked one.
- Layers stop at the first one that would let through all the numbers that it's meant to stop. The numbers that it would have held are stored exactly, and can be read from the file, as can those in an exception table.
- The order of the lists doesn't change the file.
- A number may be repeated within its list, and counts once toward its group's size. Repeats in the smaller group don't change the file. Each time that they double the larger group's list, they add up to about 1.5 bits for each number of the smaller.
- The empty text is a number like any other.
- Recording the status that a table already gives a permit adds nothing to it.
- A file or a table in a format other than version 1 is refused, and the failure gives its version.
