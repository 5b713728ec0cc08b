# cascade
A Stet package that tells an offline checker exactly which issued permits have been revoked. It builds a Bloom filter over the smaller of the valid and revoked groups, and then more filters that each correct the last one's mistakes. If they stop shrinking the mistakes, the rest are stored exactly. Ten million permits with 100,000 revoked make a file of 172 KB.

Add it with `stet add DIR permits/cascade`, where DIR is this folder.

```stet
import permits/cascade { Checker, Exceptions }

fn main() {
  cutoff = Moment.from_seconds(1_798_761_600)  // The start of 2027

  // The register builds a file from its valid numbers and its revoked ones.
  file = cascade.build(["A-1", "A-2", "A-3"], ["A-4"], cutoff)

  // An inspector checks a permit by its number and the time that it was issued.
  var checker = Checker.open(file)
  Console.print(checker.check("A-4", cutoff - 24h).name)  // revoked
  Console.print(checker.check("A-5", cutoff + 24h).name)  // not_covered

  // Later changes go out in a short table, which overrides the file.
  var changes = Exceptions.new(file)
  changes.record("A-1", :revoked)
  download = changes.encode()

  checker.update(Exceptions.decode(download))
  Console.print(checker.check("A-1", cutoff - 24h).name)  // revoked
}
```
demo/main.stet is a longer example.

| Call | What it does |
|-|-|
| `build(valid, revoked, cutoff)` | Returns the file's bytes. It fails with `Conflict` if a number is in both lists. |
| `Checker.open(file)` | Reads a file, or fails with `Unreadable`. |
| `checker.check(number, issued)` | Returns `:valid`, `:revoked` or `:not_covered`. |
| `checker.update(exceptions)` | Takes a later table. It fails with `Mismatch` if the table is for another file, is out of date or has diverged, as described below. |
| `checker.apply(supplement)` | Takes the end of a later table. It fails as `update` would with the whole table, or with `Mismatch.gap`. |
| `checker.take_pair(file, exceptions, now)` | Takes a file and its whole table in one step. It's the only call that needs the device's present time. It fails with `Unreadable` or `Mismatch`, as described below. |
| `checker.cutoff()`, `checker.exceptions` | Say what the checker knows. |
| `Exceptions.new(file)` | Starts an empty table for a file. |
| `exceptions.record(number, status)` | Revokes, reinstates or adds a permit. `status(number)` and `changes` read it back. |
| `exceptions.encode()`, `Exceptions.decode(bytes)` | Write and read a table. `decode` fails with `Unreadable`. |
| `exceptions.supplement_after(count)` | Returns a table's changes after the first `count`, which can't be negative. `start` and `changes` read it back. |
| `supplement.encode()`, `Supplement.decode(bytes)` | Write and read a supplement. `decode` fails with `Unreadable`. |

## Downloading only what's new
A table holds the whole history, so it keeps growing. A *supplement* is just its end: the changes after some count, which is its *start*. This is a day's round:

```stet
import permits/cascade { Checker, Exceptions, Supplement }

fn main() {
  cutoff = Moment.from_seconds(1_798_761_600)
  file = cascade.build(["A-1", "A-2", "A-3"], ["A-4"], cutoff)
  var changes = Exceptions.new(file), checker = Checker.open(file)
  changes.record("A-1", :revoked)  // Yesterday's change, which this device missed

  // The register records today's changes, saves its table, and publishes them for all devices.
  yesterdays_count = changes.changes.size
  changes.record("A-2", :revoked)
  todays = changes.supplement_after(yesterdays_count).encode()

  checker.apply(Supplement.decode(todays)) catch :gap {
    // The device has missed a day, so it asks the register again, from its own count.
    missing = changes.supplement_after(checker.exceptions.changes.size).encode()
    checker.apply(Supplement.decode(missing))
  }

  // The device now has the register's whole table, and saves `checker.exceptions.encode()`.
  Console.print(checker.check("A-1", cutoff - 24h).name)  // revoked
  Console.print(checker.check("A-2", cutoff - 24h).name)  // revoked
}
```
Any table can give a supplement, including a checker's. If it has fewer changes than were asked to be left out, the supplement starts at its end, and holds none. Supplements and whole tables can be mixed in any order. A checker decides in this order:
1. A supplement for another file fails with `:other_file`.
2. One that starts after more changes than the checker has fails with `:gap`. **The device then asks again from its own count, or fetches the whole table,** and neither can leave a gap. Until it does, it may miss revocations.
3. Any other is accepted, out of date or diverged just as its whole table would be. So it may overlap what the checker has, and a disagreement counts even if it lies before the start.

A refused supplement changes nothing. What a checker can tell from a supplement has two more limits than those below:
- **A gap hides a divergence** until the device asks again.
- **A disagreement before the start may be missed by accident,** since a supplement carries only a checksum of those changes. That happens about once in 2^64 times, and no more often for orderly numbers, such as a recall in serial order, than for random ones.

## Moving to a new file
The register publishes each file together with its table, as a *pair*. **A device hands `take_pair` whatever pair it downloads,** in place of comparing cutoffs and switching checkers by hand. It needs `Checker.open` only to start.

```stet
import permits/cascade { Checker, Exceptions, Mismatch }

fn main() {
  january = Moment.from_seconds(1_798_761_600)
  var checker = Checker.open(cascade.build(["A-1", "A-2", "A-3"], ["A-4"], january))

  // The register builds February's file, and brings its table up to date before publishing them.
  file = cascade.build(["A-2", "A-3"], ["A-1", "A-4"], january + 24h * 31)
  var changes = Exceptions.new(file)
  changes.record("A-2", :revoked)
  download = changes.encode()

  // A pair that arrives late is ignored.
  arrived = Exceptions.decode(download)
  now = january + 24h * 32  // A real device reads `Clock.now()`.
  checker.take_pair(file, arrived, now) catch Mismatch.older_file | Mismatch.out_of_date { return }

  // The pair was accepted, so the device saves its file and its table together.
  Console.print(checker.check("A-1", january - 24h).name)  // revoked
  Console.print(checker.check("A-2", january - 24h).name)  // revoked
}
```
A checker goes by the first row that fits. A refused pair changes nothing.

| The pair has | The checker | What the device does |
|-|-|-|
| A file that can't be read | Fails with `Unreadable`, as `Checker.open` would. | Treats the failure as in "When a download can't be read". |
| A table that wasn't made for that file | Fails with `:other_file`. | Downloads both again. |
| A file whose cutoff is more than 24 hours after `now` | Fails with `:future_cutoff`, even if it's the checker's own file. | Keeps what it has, warns its inspector that revocations may be missed, checks its clock, and tells the register. |
| A file with an earlier cutoff than the checker's | Fails with `:older_file`. | Ignores the pair, and keeps what it has, unless its own cutoff is in the future, as in the next section. |
| A different file with the checker's cutoff | Fails with `:same_cutoff`, since the two can't be put in order. | Keeps what it has, warns its inspector that revocations may be missed, and tells the register, which has to build a new file with a later cutoff. |
| The checker's own file | Does what `update` would with the table. So it fails with `:out_of_date` or `:diverged` unless the table continues its own, and a late pair can't undo a revocation. | Saves the table, or treats the failure as in "When a table is refused". |
| A file with a later cutoff | Drops what it had, and is then just like a newly opened checker of that file that has taken that table. | Saves the file and the table. |

**A checker can't tell whether a later file and its table hold every change that it had, so the register must bring them up to date before publishing.** A revocation that they lack is undone, until a later table has it. From then on, the register should record only in the new table.

## A cutoff in the future
A checker's cutoff never moves back, so one that's mistyped as years ahead would shut out every real file. The register should withdraw such a file, and publish one with the right cutoff. The test that refuses it has two limits:
- **The device's clock is trusted.** One that's ahead lets a wrong cutoff through. One that's behind refuses good pairs, though tables and supplements for the checker's file still work.
- **A smaller slip isn't caught.** A cutoff that's at most 24 hours ahead when the pair is taken is accepted. Permits issued between the build and that cutoff then get arbitrary answers until an exception names them, and files with earlier cutoffs fail as older.

`Checker.open` takes no time, so a device may already have such a file, from its first start or from an earlier version of this package. It **notices** by testing `checker.cutoff() - now > 24h` whenever it opens a file, and whenever a pair fails with `:older_file`. If that's true, it warns its inspector, checks its clock and tells the register.

It **recovers** with a new checker, since its own refuses every correct pair. It fetches the register's current pair, opens that file with `Checker.open`, and gives the new checker the same pair by `take_pair`. Only once that's accepted does it drop the old checker, and save the new file and table over the old ones.

## When a table is refused
`update` accepts a table for the checker's file that begins with all of the checker's changes, in their order. Two changes are the same if they have the same number and status. A refused table changes nothing, so a later one that does continue the checker's is still accepted.

| Failure | The table | What the device does | What the register does |
|-|-|-|-|
| `:other_file` | Was made for another file, whatever it holds. | Fetches the current file and its table, and gives them to `take_pair`. | Publishes each file together with its table. |
| `:out_of_date` | Has just the first few of the checker's changes, or none. | Ignores it, since it holds nothing that the checker lacks. | Nothing, unless it has lost a change. |
| `:diverged` | Is any other, whether it's shorter than the checker's, as long or longer. | Warns its inspector that revocations may be missed, and gets a new file for `take_pair`. It keeps its table until then, since reopening the old file to take the refused one could undo a revocation. | Puts the lost changes back in its lists, and builds a new file with a later cutoff and a new table. |

Tables diverge when the register loses a change that it has published, as by going back to a backup, and then records a different one. What a checker can tell has two limits:
- **It can't tell which of two diverged tables is the register's current one.** A checker that's up to date also gets `:diverged` if a table with the lost change arrives late.
- **A register that has lost a change looks merely late until it records a different one.** Until then its tables fail with `:out_of_date`, so a register that goes back to a backup shouldn't wait for a device to warn it.

## When a download can't be read
| `Unreadable` | The download | What the device does |
|-|-|-|
| `:damaged`, `:wrong_kind` | Is damaged or incomplete, or is something else. | Downloads it again. |
| `:unknown_version`, for a file or a table | Is in a format that this version can't read, so downloading it again never helps. | Keeps what it has, and **warns its inspector** that revocations may be missed. **Update the device's program.** |
| `:unknown_version`, for a supplement | Is in an older or a newer format than this version's. | **Fetches the whole table** instead. |

This version reads and writes files and tables in format 1, and supplements in format 2.

## After a restart
A device opens its saved file, and gives its saved table to `update`, which works whatever its clock says. **If that table is missing or refused, the device warns its inspector that revocations may be missed, until it has fetched the register's current table and the checker has accepted it.** Without a table, a checker answers as if nothing had changed since the cutoff, so a permit that was revoked since then passes.

**Tables carry no time, so a checker can't tell how old its table is.** After losing one, it accepts any table for its file, so an old copy isn't enough to end the warning.

## What's up to you
- **List every permit that was issued before the cutoff.** Nothing is promised for a number that was never issued. One that's in neither list but is checked with an earlier time gets an arbitrary answer, usually the larger group's. So this can't spot a forged or mistyped number.
- **Use the time that a permit entered the register,** and not a backdated one.
- **If a permit shows only a date, check it as that day's last moment, whatever the cutoff.** That's one microsecond before the next midnight, in the register's time zone. With an earlier time, a permit issued just after the cutoff could be called valid or revoked. If a cutoff isn't at midnight, **the register should record that day's earlier permits in the table,** valid or revoked, since they're otherwise not covered.
- **Spell each number one way.** Numbers are compared byte for byte.
- **Keep one table for each file,** and record in it every change since the cutoff, including those made during the build. That includes permits issued since the cutoff, even if they're in the lists: until an exception names one, it's not covered, whether it's valid or revoked.
- **Save each table before you publish it or a supplement of it,** and decode the last one to carry on after a restart. If you lose a published change, build a new file with a later cutoff, since checkers that have the change will refuse your later tables.
- **Give each build a later cutoff than the last,** not counting one that you withdrew as in the future. There's no build number, so two builds that give the same bytes are one file, with one table. Keep recording in that table, since an empty one would let an old table undo a revocation on a freshly opened checker.
- **Have a device save a table only after `update` accepts it,** and give it to `update` again after a restart. Once `apply` accepts a supplement, the table to save is `checker.exceptions`. Once `take_pair` accepts a pair, save its file and its table in one step, so that a restart finds both or neither.
- **Sign the downloads, or send them over a trusted channel.** Their checksum only catches accidents.

## Size and speed
test/large.stet measured these on four cores, with numbers of 17 characters.

| Permits | Revoked | File | Build | A check |
|-:|-:|-:|-:|-:|
| 10 million | 10,000 | 23 KB | 0.06 s | 45 ns |
| 10 million | 100,000 | 172 KB | 0.09 s | 45 ns |
| 10 million | 5 million | 2.7 MB | 1.6 s | 70 ns |
| 100 million | 1 million | 1.7 MB | 1.2 s | 65 ns |

An exception takes its number's length and about two bytes more. A supplement takes what its changes do, and 31 to 47 bytes more, so a month of 500 changes a day, with numbers of 16 characters, comes to 271 KB.

The time to make or take a supplement grows with the supplement, and not with the table. With a million changes in the table, test/supplements.stet records one more, sends it and takes it in about 2 µs. That's an average, since a table that outgrows its memory has to move now and then. Saving a table still writes all of it.

A pair with a file of 2.7 MB and a million changes is taken in 30 to 60 ms, once its table has been decoded.

The formats are described at the top of envelope.stet, encoding.stet, exceptions.stet, supplement.stet and bloom.stet.

## What's proved
The rules that span several calls are in proved.stet, which makes the same calls that you would.

### Files
- **Every permit in either list gets the right answer,** if it was issued before the cutoff and has no exception. That's proved from `build`, through the file's bytes, to `check`, and includes repeated numbers and those with equal hashes.
- A permit is reported as not covered exactly when it has no exception and was issued at the cutoff or later.
- A permit that's checked with a later time than it was issued, such as its day's last moment, gets the right answer from the file or is not covered, wherever the cutoff falls.
- `build` fails exactly when a number is in both lists, and names such a number. Otherwise its file can be opened, and has the cutoff that it was given.
- The filters start from the group that has fewer different numbers, however long its list is.

### Tables
- **Once a checker has accepted a table, a permit's last change in it decides the answer,** whatever the filters say and whenever the permit was issued. Other permits keep the file's answer. That's proved from `record`, through the table's bytes, to `check`.
- `update` accepts a table exactly when it's for the checker's file and begins with all of the checker's changes. Any other gets the failure that "When a table is refused" gives it.
- **A table that's refused as out of date holds no change that the checker lacks.**

### Supplements
- A supplement holds just the table's changes after its start, and takes at most 64 bytes more than they take in a table.
- One for another file fails with `:other_file`. Otherwise it fails with `:gap` exactly when it starts after more changes than the checker has. A whole table never leaves a gap.
- **A supplement that leaves no gap does just what its whole table would,** unless its checksum misses a disagreement before its start. Even then, the checker loses no change that it had.
- **A device that asks with its own count never gets a gap.** If the register's table is for the same file and begins with the device's changes, the device ends up with all of it.
- **As long as the register keeps recording in one table, a late download never undoes a revocation.** However tables and supplements are lost, repeated or reordered, the checker answers as of the newest that arrived without a gap, and is never told that it has diverged.

### Pairs
- A pair is accepted or refused just as "Moving to a new file" says, in that order.
- **A checker's cutoff never moves back,** however pairs are lost, repeated or reordered. Until it moves on, the checker keeps its file and every change that it had.
- **A checker never accepts a pair whose cutoff is more than 24 hours after the time given.** So no pair can shut out a file whose cutoff is more than a day after that time.
- A checker accepts any other later file that the register has built, if it comes with its own table. It then answers from that pair's lists and changes, whatever it had before.
- **A checker never answers from one file with another file's table.** After any accepted pair, it's just like a newly opened checker of that file that has taken that table.

### Bad input
- A refused table, supplement or pair changes nothing.
- A file, a table or a supplement is refused if any one of its bytes has changed.
- No input makes the package panic, short of running out of memory, or of asking for a supplement after a negative count. So test a count that a device sends you.
- Building a file always comes to an end, and so do opening one, decoding a table or a supplement, taking a supplement or a pair, and checking a permit. A check doesn't allocate.

### Where the proofs stop
- They take your lists and times as given. An unlisted number with a time before the cutoff and no exception may get either status.
- **They don't say that a cutoff is right.** `take_pair` only compares it with the time that you give, and `Checker.open` accepts any. So check each cutoff before you publish its file.
- They don't say that a later file and its table hold every change that the checker had. That's up to the register.
- They don't say that a checker catches up with a register that has lost a change, or that it notices. The register's tables may just fail as out of date, while the two give a permit different statuses.
- They're about one `Checker`, from when it's opened. Saving its file and its table across a restart is up to you.
- A table or a supplement is "for" a file if it has that file's 64-bit checksum. If two files had the same one, each would accept the other's tables.
- How often a supplement's checksum misses a disagreement isn't proved. The figure takes SipHash to give random-looking values, and doesn't hold for numbers that were crafted to collide.
- The register and the checker are taken to run the same version of this package.
- They assume the claims of Stet's std, cursor and xxh, which are proved separately, and that work on several cores gives a plain loop's result.

## What's only tested
- **The size of a file,** on several registers of ten million, and how little repeated numbers add to it. A builder that stored every number exactly would pass the proofs.
- That layers stop, and numbers are stored exactly, just when NOTES.md says, and that the order of the lists doesn't show. The tuned builder has to write the same bytes as a plain one. The tests use real hash collisions, and groups that are large enough to be split among cores.
- That the bytes are in the formats described, and that a kept file, table and supplement can still be read. For large filters, that's tested at a few known bits.
- Which failure a bad download gets, and that one is refused if it's cut short or damaged in several bytes. A checksum can miss such damage, about once in 2^64 times.
- **The time to make and take a supplement,** on a table of a million changes.
- That the checksum in a supplement tells different changes apart, on short tables, on long recalls of two series, and on a large table that differs in its first change. Taken 12 bits at a time, it misses orderly disagreements about as often as random numbers would. A constant checksum would pass the proofs.
- The text that each failure is shown as.
- Whole histories in which the file is rebuilt, pairs are mixed with tables and supplements, or the register goes back to a backup, against a model.
