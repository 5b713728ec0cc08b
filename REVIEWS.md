# Reviews

## 2027-01-07, at c2dcea8
**No bug was found.**

### What was tried
All of it went through a separate program that had added the package with `stet add`. README.md's three examples run there, and print what they say.
- **Known answers.** Ten million permits, split ten ways from none revoked to half, and each with its lists swapped. Two million in eight spellings, including long shared prefixes, NULs and non-ASCII text. The empty number, and numbers of 20 MB. Every permit got the right answer, no build took over 2.6 s, and shuffling the lists left the file the same.
- **Ties.** One number ten million times, and a larger list repeated up to 64 times, which cost no more than NOTES.md says. One, 100,000 or all ten million numbers in both lists, which was refused within 8 s.
- **Edges.** A check at the cutoff and 1 µs before it, with cutoffs at and just before 1970, and at both ends of time.
- **Tables and supplements.** Tables of two million permits, and of ten million changes to one permit. Supplements were no slower on that one than on a table of 1,000.
- **Pairs.** Late, repeated, diverged and with the same cutoff. A small file with every one-byte change, cut at every length, and with its own end in front of it. A table, a web page and format 2 given as the file. Each bad pair was refused, and the damaged ones left the cutoff and the table as they were.

### Gaps for the owner to decide
Each follows the rules as they're written, but could hurt a user. The worst is first. F1 has its cutoff at the start of January 2027, with A-1, A-2 and A-3 valid, and A-4 revoked.

1. **One file with a cutoff far in the future shuts out all the real ones after it, with no warning.** A checker of F1 accepts a pair whose cutoff is mistyped as 2037. February's pair, which revokes A-2, then fails as `:older_file`, and README.md tells devices to ignore that. Its table and its supplement fail as `:other_file`, which sends the device back for the same pair. A-2 stays valid, and 9,852 of 10,000 permits issued in February were called valid, and none not covered. The register can't withdraw the file, since only a still later cutoff replaces it, so each device has to be opened afresh. Should a cutoff in the future be refused, or should a device warn when the register's current pair is older than its own?
2. **A later pair that lacks a revocation undoes it.** A checker of F1 has [A-1 revoked]. It accepts February's file of the same lists with an empty table, and A-1 is valid again. The ticket names this limit. Is it enough to leave it to the register?
3. **A register that has lost a reinstatement can revoke the permit again, and still look merely late.** A checker has [A-1 revoked, A-1 valid]. The register goes back to its backup [A-1 revoked], and records A-1 as revoked. That adds nothing to its table, so the table, its supplement and its pair all fail as `:out_of_date`, and A-1 passes. The checker is only told that it has diverged at the register's next change. README.md's advice, to build a new file after going back to a backup, covers this if it's followed.
4. **A pair with the checker's own file and a late table is refused,** as `:out_of_date`, where step 5 of the ticket accepts it. It's the open question in NOTES.md. Refusing is the safer answer, since accepting would undo revocations.
5. **A negative count panics in `supplement_after`.** README.md says so, but the count is one that a device sends, so a register has to test it first. Should it be a failure instead?

The limits that the owner has already settled behave as README.md says. Of 1,000 revoked numbers typed in lower case, 993 passed. A file crafted to have another's checksum shares its tables, though as a pair it's refused, and a crafted permit number hides a disagreement before a supplement's start.

## 2027-01-07, at 26149cc
**No bug was found.** This review looked where the one above didn't. That one's five gaps are still open, since the code hasn't changed.

### What was tried
All of it went through a separate program that had added the package, or a library built from that program.
- **The formats, as another program would follow them.** A reader and a writer in Python, with their own hashes and CRC, agreed with the package on 4,000 files and on every table and supplement in the histories below.
- **Sizes.** 20,000 registers of under 800 permits, groups at the edges of a batch and of a core's part on one to four threads, and 100 million permits with half revoked (29 s, 6 GB). Every permit got the right answer.
- **Histories.** 3,000 of 100 steps each, against a model of README.md's rules, with three devices that restart and pass their tables to each other, and registers that go back to backups.
- **Bad bodies under a good checksum.** 300,000 files, tables and supplements, with huge counts, overlong varints and broken UTF-8. None panicked. A crafted file of 300,000 layers makes a check take 80 ms.
- **Other builds.** JavaScript and Wasm wrote the same bytes and gave the same answers as native code, on up to a million permits. `stet release` and `stet publish` pass.
- **Several at once.** Sixteen builds in tasks and in a parallel loop, a build in a canceled task, and builds after one was stopped partway all gave the same file. Checks on all cores were right.
- **Misuse.** Nine ways to change a checker's table, a table or a supplement from outside don't compile. Giving a checker its own table, or a table one of its own numbers, works.
- **Memory.** It stayed level over 300 pairs. A checker with a million changes holds 124 MB, for a download of 18 MB.

### Gaps for the owner to decide
The worst is first. F1 is as above, and F2 is February's file, whose table revokes A-2.

1. **A checker can't tell how old its table is, or that it has lost one.** Tables carry no time. While a server still answers from F1's last table, a device of F1 has its table, its supplements and its pair all accepted, and A-2 passes. A device that restarts with F2 and a damaged table, or with F1's, is refused that table once, and then calls A-2 valid as if nothing had changed since the cutoff. README.md leaves saving to the caller, but doesn't say to warn the inspector when the saved table can't be restored, or to stop serving an old one. Should it, or should a table say when it was published?
2. **Two pieces of advice conflict when permits show only a date.** README.md says to put the cutoff at midnight, and also to build a file with a later cutoff after `:diverged` or `:same_cutoff`, which can't always wait a day. With a cutoff of midnight plus one second, as in the ticket's case 5, 10,000 permits issued later that day were checked with their date as midnight. 9,942 were called valid and 58 revoked, and none not covered. Passing the day's last moment gets them all right, but only the comment on `check` says to do that, and README.md doesn't.
3. **A supplement's checksum misses some orderly disagreements far more often than once in 2^64 times.** A checker has a recall of PERMIT-2026-AAAA-000001 to PERMIT-2026-AAAA-002114, in order. The register goes back to its backup, and recalls the same serials of series LOIR instead. Its whole table fails as `:diverged`, but the supplement after the device's own count is accepted, and so is the next one. All 2,114 LOIR permits pass, and all of AAAA's stay revoked. At that count, one pair of four-letter series in 162,000 does this. It did too at 4,228, at 9,362 with numbers of 13 characters, and at 65,534 with 10, but no pair does at 2,113 or 2,000. I searched for these, and the downloads' CRC would miss the same damage, so it's within the limit that was asked for, and very unlikely by accident. Should README.md drop its figure, or should devices fetch a whole table now and then?
4. **A pair in a newer format leaves a device on its old file, with no warning.** It fails as `:unknown_version`, and README.md's advice for any unreadable file is to download it again, which can never help. The device misses every later revocation. Should that failure have its own row, which warns the inspector?
5. **Someone who chooses permit numbers can swell the file.** The hash has no key, so 20,000 numbers with one hash took seconds to make. With those revoked and one more such number valid, a file of 17 KB became 376 KB, with all 20,000 readable in it, where storing the valid one would do. The answers stayed right. It matters only if applicants pick their own numbers.
6. **A supplement from another program that repeats a status can't be taken twice.** [A revoked, A revoked, B revoked] from the start is accepted, and then fails as `:diverged` when it arrives again, though the same changes as a whole table are accepted. This package never writes one. Should it be refused as damaged?
