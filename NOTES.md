# Notes

## Open questions about the spec
None.

## Rules that must always hold
1. Every listed permit that was issued before the file's cutoff gets the right answer: a revoked one never passes, and a valid one is never called revoked.
2. A permit is "newer" if it was issued at or after the file's cutoff. It's reported as not covered until an exception names it, even if it's in the lists.
3. A permit's latest exception always overrides the filters, and changes no other permit's answer.
4. A build always ends. If layers stop shrinking the mistakes, the remaining numbers are stored exactly.
5. The file is small: it grows with the smaller group, and hardly at all with the larger.
6. A damaged file, table or supplement is refused, and never crashes the checker.
7. A refused table, supplement or pair changes nothing.
8. A table on its own is accepted just when it's for the checker's file and begins with all of the checker's changes. So:
   - A table that's out of date, has diverged or was made for another file never undoes a revocation.
   - One that's refused as out of date holds no change that the checker lacks, and is always safe to ignore.
   - As long as the register keeps recording in one table, a checker answers as of the newest table or supplement that it has accepted, and is never told that it has diverged, however downloads are lost, repeated or reordered.
9. A supplement for the checker's file fails as a gap just when it starts after more changes than the checker has. So a device that asks with its own count never gets a gap, and nor does one that fetches a whole table.
10. A supplement that leaves no gap does to a checker exactly what its whole table would do, so no change is ever skipped, applied twice or applied out of order. The one limit is that a disagreement before its start may be missed, no more often than two random 64-bit numbers are equal, however orderly the permits' numbers are.
11. A supplement takes at most 64 bytes more than its changes take in a table. The time to make one or to take one grows with the supplement, and not with the table.
12. A pair is accepted just when all of these hold. So a checker's cutoff never moves back, however pairs are lost, repeated or reordered.
    - Its file is readable, and its table was made for that file.
    - Its cutoff is at most 24 hours after the time given, even if the checker has that file already.
    - Either its cutoff is later than the checker's, or its file is the checker's own and its table begins with all of the checker's changes.
13. A checker never answers from one file with another file's table. After any accepted pair, it's just like a newly opened checker of that file that has taken that table. It can't tell whether a later file and its table hold every change that it had, so the register has to bring them up to date before publishing.

## Other rules
- If the two groups are the same size, the first layer holds the revoked one.
- Layers stop at the first one that would let through all the numbers that it's meant to stop. The numbers that it would have held are stored exactly, and can be read from the file, as can those in an exception table or a supplement.
- A number may be repeated within its list, and counts once toward its group's size. Repeats in the smaller group don't change the file. Each time that they double the larger group's list, they add up to about 1.5 bits for each number of the smaller.
- The empty text is a number like any other.
- Recording the status that a table already gives a permit adds nothing to it. Nor does such a change in a download, which only another program could have written.
- The failure for a download in an unknown format gives that format's number. One that's damaged too fails as damaged.
