# Reviews

## 2027-01-07, at c2dcea8
**No bug was found.**

### What was tried
All of it went through a separate program that had added the package with `stet add`. README.md's three examples run there, and print what they say.
- **Known answers.** Ten million permits, split ten ways from none revoked to half, and each with its lists swapped. Two million in eight spellings, including long shared prefixes, NULs and non-ASCII text. The empty number, and numbers of 20 MB. Every permit got the right answer, no build took over 2.6 s, and shuffling the lists left the file the same.
- **Ties.** One number ten million times, and a larger list repeated up to 64 times, which cost no more than NOTES.md says. One, 100,000 or all ten million numbers in both lists, which was refused within 8 s.
- **Edges.** A check at the cutoff and 1 µs before it, with cutoffs at and just before 1970, and at both ends of time.
- **Tables and supplements.** Tables of two million permits, and of ten million changes to one permit. Supplements were no slower on that one than on a table of 1,000.
- **Pairs.** Late, repeated, diverged and with the same cutoff. A small file with every one-byte change, cut at every length, and with its own end in front of it. A table, a web page and format 2 given as the file. Each bad pair was refused, and the damaged ones left the cutoff and the table as they were.

### Gaps for the owner to decide
Each follows the rules as they're written, but could hurt a user. The worst is first. F1 has its cutoff at the start of January 2027, with A-1, A-2 and A-3 valid, and A-4 revoked.

1. **One file with a cutoff far in the future shuts out all the real ones after it, with no warning.** A checker of F1 accepts a pair whose cutoff is mistyped as 2037. February's pair, which revokes A-2, then fails as `:older_file`, and README.md tells devices to ignore that. Its table and its supplement fail as `:other_file`, which sends the device back for the same pair. A-2 stays valid, and 9,852 of 10,000 permits issued in February were called valid, and none not covered. The register can't withdraw the file, since only a still later cutoff replaces it, so each device has to be opened afresh. Should a cutoff in the future be refused, or should a device warn when the register's current pair is older than its own?
2. **A later pair that lacks a revocation undoes it.** A checker of F1 has [A-1 revoked]. It accepts February's file of the same lists with an empty table, and A-1 is valid again. The ticket names this limit. Is it enough to leave it to the register?
3. **A register that has lost a reinstatement can revoke the permit again, and still look merely late.** A checker has [A-1 revoked, A-1 valid]. The register goes back to its backup [A-1 revoked], and records A-1 as revoked. That adds nothing to its table, so the table, its supplement and its pair all fail as `:out_of_date`, and A-1 passes. The checker is only told that it has diverged at the register's next change. README.md's advice, to build a new file after going back to a backup, covers this if it's followed.
4. **A pair with the checker's own file and a late table is refused,** as `:out_of_date`, where step 5 of the ticket accepts it. It's the open question in NOTES.md. Refusing is the safer answer, since accepting would undo revocations.
5. **A negative count panics in `supplement_after`.** README.md says so, but the count is one that a device sends, so a register has to test it first. Should it be a failure instead?

The limits that the owner has already settled behave as README.md says. Of 1,000 revoked numbers typed in lower case, 993 passed. A file crafted to have another's checksum shares its tables, though as a pair it's refused, and a crafted permit number hides a disagreement before a supplement's start.
