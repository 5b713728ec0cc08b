# Notes

## Open questions about the spec
- **What makes a permit "newer"?** Filters can't tell a number that they've never seen from one that they have, and the spec doesn't say that numbers are issued in order. So a file has a cutoff time, and a check takes the permit's issue time along with its number. That assumes that an inspector can read the time, or at least the date, from the permit.
- **Should a forged permit be noticed?** The spec speaks only of issued permits. A number that was never issued, shown with a time before the cutoff, gets an arbitrary answer. Noticing it would take a file that grows with every valid permit.
- **Who vouches for a download?** The spec doesn't say. Files and tables have a checksum against damage, and no signature.

## Rules that must always hold
1. Every permit known at build time gets the right answer: a revoked one never passes, and a valid one is never called revoked.
2. A permit issued since the build is reported as not covered, unless an exception names it.
3. A permit's latest exception always overrides the filters, and changes no other permit's answer.
4. A build always ends. If layers stop shrinking the mistakes, the remaining numbers are stored exactly.
5. A damaged download is refused, and never crashes the checker.
6. A revocation is never undone by an out-of-date exception table, or by one that was made for another file.
7. The file is small: it grows with the smaller group, and hardly at all with the larger.
