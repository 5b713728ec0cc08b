# cascade
This Stet package lets an inspector check whether a permit has been revoked, without a connection or a large download. The *register*, which issues permits, builds a small file from its valid and revoked numbers. The inspector's *device* opens that file as a *checker*. Ten million permits with 100,000 revoked make a file of 172 KB.

It's [proved](#whats-proved) that a file gives the right answer for every listed permit that it covers, and that later changes override it. The file's size and the package's speed are [only tested](#whats-only-tested).

## Checking a permit
Add the package to your project with `stet add DIR permits/cascade`, where DIR is this folder. Put this in src/main.stet, and run `stet run src/main.stet`.

```stet
import permits/cascade { Checker, Exceptions }

fn main() {
  cutoff = Moment.from_seconds(1_798_761_600)  // The start of 2027

  // The register builds a file, which covers the permits that were issued before its cutoff.
  file = cascade.build(["A-1", "A-2", "A-3"], ["A-4"], cutoff)

  // An inspector checks a permit by its number and the time that it was issued.
  var checker = Checker.open(file)
  Console.print(checker.check("A-4", cutoff - 24h).name)  // revoked
  Console.print(checker.check("A-5", cutoff + 24h).name)  // not_covered

  // Later changes go out in a table of exceptions, which overrides the file.
  var changes = Exceptions.new(file)
  changes.record("A-1", :revoked)
  checker.update(Exceptions.decode(changes.encode()))
  Console.print(checker.check("A-1", cutoff - 24h).name)  // revoked
}
```

## Keeping a device up to date
A *table* holds every change since the cutoff, so it keeps growing. A *supplement* is just its end: the changes after some count, which is its *start*. Supplements may overlap what a checker has, and can be mixed with whole tables in any order.

```stet
import permits/cascade { Checker, Exceptions, Mismatch, Supplement }

fn main() {
  cutoff = Moment.from_seconds(1_798_761_600)
  file = cascade.build(["A-1", "A-2", "A-3"], ["A-4"], cutoff)
  var changes = Exceptions.new(file), checker = Checker.open(file)
  changes.record("A-1", :revoked)  // Yesterday's change, which this device missed

  // The register records today's changes, saves its table, and publishes them.
  yesterdays_count = changes.changes.size
  changes.record("A-2", :revoked)
  todays = changes.supplement_after(yesterdays_count).encode()

  checker.apply(Supplement.decode(todays)) catch Mismatch.gap {
    // The device asks again, from its own count.
    missing = changes.supplement_after(checker.exceptions.changes.size).encode()
    checker.apply(Supplement.decode(missing))
  }

  Console.print(checker.check("A-1", cutoff - 24h).name)  // revoked
  Console.print(checker.check("A-2", cutoff - 24h).name)  // revoked
}
```
The register publishes each new file together with its table, as a *pair*.

```stet
import permits/cascade { Checker, Exceptions, Mismatch }

fn main() {
  january = Moment.from_seconds(1_798_761_600)
  var checker = Checker.open(cascade.build(["A-1", "A-2", "A-3"], ["A-4"], january))

  // The register builds February's file, and brings its table up to date.
  file = cascade.build(["A-2", "A-3"], ["A-1", "A-4"], january + 24h * 31)
  var changes = Exceptions.new(file)
  changes.record("A-2", :revoked)

  // A pair that arrives late is ignored.
  arrived = Exceptions.decode(changes.encode())
  now = january + 24h * 32  // A real device reads `Clock.now()`.
  checker.take_pair(file, arrived, now) catch Mismatch.older_file | Mismatch.out_of_date { return }

  Console.print(checker.check("A-1", january - 24h).name)  // revoked
  Console.print(checker.check("A-2", january - 24h).name)  // revoked
}
```
demo/main.stet is a longer example.

## The calls
| Call | What it does |
|-|-|
| `build(valid, revoked, cutoff)` | Returns the file's bytes, which don't depend on the lists' order. It fails with `Conflict` if a number is in both. |
| `Checker.open(file)` | Reads a file, whatever its cutoff. |
| `checker.check(number, issued)` | Returns `:valid`, `:revoked` or `:not_covered`. |
| `checker.update(exceptions)` | Takes a table for the checker's file that begins with all of its changes: the same numbers and statuses, in order. |
| `checker.apply(supplement)` | Does what `update` would with the supplement's whole table, unless there's a gap. |
| `checker.take_pair(file, exceptions, now)` | Replaces all that the checker has with a later file and its table. With the checker's own file, it acts as `update`. No other call needs the present time. |
| `checker.cutoff()`, `checker.exceptions` | Say what the checker knows. |
| `Exceptions.new(file)` | Starts an empty table for a file. |
| `exceptions.record(number, status)` | Revokes, reinstates or adds a permit. `status(number)` and `changes` read it back. |
| `exceptions.supplement_after(count)` | Returns a supplement of any table, even a checker's, with its `start` and `changes`. If the table has fewer changes than `count`, it's empty and starts at the table's end. |
| `encode()`, `Exceptions.decode(bytes)`, `Supplement.decode(bytes)` | Write and read a table or a supplement. |

## What the register must do
- **List every permit that was issued before the cutoff.** Go by the time that it entered the register, and not a backdated one.
- **Spell each number one way,** since numbers are compared byte for byte.
- **Check each cutoff before publishing, and make it later than the last.** If one is in the future, withdraw that file and publish one with the right cutoff, even though that's earlier. If two files have gone out with the same cutoff, build another with a later one.
- **Keep one table for each file,** and record every change since the cutoff, including those made during the build. Record newer permits too, valid or revoked, since they're otherwise not covered, even if they're in the lists. If permits show only a date and the cutoff isn't at midnight, record that day's earlier permits for the same reason.
- **If a rebuild gives the same bytes, keep the same table.** There's no build number, so it's the same file, and an empty table would let an old one undo a revocation on a newly opened checker.
- **Bring a new file and its table up to date, and publish them together.** A checker can't tell that they lack a revocation, which is then undone until a later table has it. From then on, record only in the new table.
- **Save each table before publishing it or a supplement of it,** and decode the last one to carry on after a restart.
- **After losing a published change, as by going back to a backup, put it back in the lists, and build a new file with a later cutoff and a new table.** Checkers that have the change refuse your tables until then. Don't wait for a warning, since those tables look merely out of date until you record a different change.
- **Test a count that a device sends,** since `supplement_after` panics on a negative one.
- **Sign the downloads, or use a trusted channel.** Their CRC only catches accidents.

## What a device must do
Below, to *warn* is to tell the inspector that revocations may be missed.
- **If a permit shows only a date, check it as that day's last moment, whatever the cutoff.** That's one microsecond before the next midnight, in the register's time zone. With an earlier time, a permit issued just after the cutoff could be called valid or revoked.
- **Give every pair to `take_pair`,** and don't compare cutoffs or switch checkers by hand. `Checker.open` is for starting.
- **Save only what the checker has accepted.** After `update` or `apply`, save `checker.exceptions.encode()`. After `take_pair`, save the file and the table in one step, so that a restart finds both or neither.
- **After a restart, open the saved file and give the saved table to `update`,** which works whatever the clock says. If that table is missing or refused, permits revoked since the cutoff pass. So warn until the checker has accepted the register's current table. Tables carry no time, so a checker can't tell how old one is, and an old copy mustn't end the warning.
- **Test `checker.cutoff() - now > 24h` after opening a file, and after `:older_file`.** A first start or an earlier version of this package may have let in a mistyped cutoff, which shuts out every correct pair. If so, warn, check the clock and tell the register. To recover, fetch the current pair, open its file as a new checker, and give that the same pair by `take_pair`. Only once that's accepted, drop the old checker and save the new pair over the old.

### When a download is refused
A refusal changes nothing, so the device keeps what it has, and a good download is still accepted later. The first three failures are an `Unreadable`, from any call that reads bytes. The rest are a `Mismatch`, and the first that fits is given.

| Failure | What it means | What the device does |
|-|-|-|
| `:damaged` | The download is damaged or incomplete. | Downloads it again. |
| `:wrong_kind` | It's something else. | Downloads it again. |
| `:unknown_version` | It's in an older or a newer format, so downloading it again never helps. | For a supplement, fetches the whole table. Otherwise warns, and needs its program updated. |
| `:other_file` | The table or supplement wasn't made for the checker's file, or for the file in its pair. | Fetches the current file and its table, for `take_pair`. |
| `:future_cutoff` | A pair's cutoff is more than 24 hours after `now`, even if the file is the checker's own. | Warns, checks its clock and tells the register. |
| `:older_file` | A pair's cutoff is earlier than the checker's. | Ignores it, unless its own cutoff is in the future, as above. |
| `:same_cutoff` | A pair has a different file with the checker's cutoff, so they can't be put in order. | Warns, and tells the register. |
| `:gap` | A supplement starts after more changes than the checker has. | Asks again from its own count, or fetches the whole table. Until then, it may miss revocations. |
| `:out_of_date` | The table has just the first few of the checker's changes, or none. | Ignores it. |
| `:diverged` | The table, of any length, disagrees with the checker's, even if only before a supplement's start. That happens when the register loses a change and records a different one. | Warns, and gets a new file for `take_pair`. It mustn't reopen the old file to take the refused table, which could undo a revocation. |

## Limits
- **A checker can't spot a forged or mistyped number.** Nothing is promised for one that was never issued. One that's in neither list nor the table, and is checked with a time before the cutoff, gets an arbitrary answer, usually the larger group's.
- **The device's clock is trusted.** One that's ahead lets a wrong cutoff through. One that's behind refuses good pairs, though tables and supplements still work.
- **A wrong cutoff is accepted if it's at most 24 hours ahead.** Permits issued between the build and that cutoff then get arbitrary answers until the table names them, and files with earlier cutoffs fail as older.
- A checker can't tell which of two diverged tables is current. One that's up to date also gets `:diverged` if a table with the lost change arrives late.
- A gap hides a divergence until the device asks again.
- A supplement carries only a hash of the changes before its start, so it misses a disagreement there about once in 2^64 times. That's no more often for orderly numbers, such as a recall in serial order, but doesn't hold for numbers crafted to collide.
- A supplement from another program that repeats a status may fail as diverged when it arrives again.
- Numbers crafted to share a hash can swell the file, though the answers stay right.
- A table or a supplement names its file by the file's 64-bit CRC. If two files had the same one, each would accept the other's tables.

## Size, speed and formats
A file is a Bloom filter over the smaller of the two groups, and then more filters that each correct the last one's mistakes. If those stop shrinking, the rest are stored exactly. test/large.stet measured these on four cores, with numbers of 17 characters.

| Permits | Revoked | File | Build | A check |
|-:|-:|-:|-:|-:|
| 10 million | 10,000 | 23 KB | 0.06 s | 45 ns |
| 10 million | 100,000 | 172 KB | 0.09 s | 45 ns |
| 10 million | 5 million | 2.7 MB | 1.6 s | 70 ns |
| 100 million | 1 million | 1.7 MB | 1.2 s | 65 ns |

A change takes its number's length and about two bytes more, and a supplement adds 31 to 47 bytes. So a month of 500 changes a day, with numbers of 16 characters, comes to 271 KB.

The time to make or take a supplement grows with the supplement, and not with the table. With a million changes in the table, one more is recorded, sent and taken in about 2 µs on average, though a growing table has to move now and then. Saving a table writes all of it. A pair with a file of 2.7 MB and a million decoded changes is taken in 30 to 60 ms.

Files and tables are in format 1, and supplements in format 2. They're described at the top of envelope.stet, encoding.stet, exceptions.stet, supplement.stet and bloom.stet.

## What's proved
`stet prove` proves these for every input. The rules that span several calls are in proved.stet.

**Files**
- Every listed permit gets the right answer, if it was issued before the cutoff and has no exception. That's proved from `build`, through the file's bytes, to `check`, even for repeated numbers and equal hashes.
- A permit is not covered exactly when it has no exception and was issued at the cutoff or later.
- One that's checked with a later time, such as its day's last moment, gets the right answer from the file or is not covered.
- `build` fails exactly when a number is in both lists, and names one. Otherwise its file opens, with the cutoff that it was given.
- The filters start from the group that has fewer different numbers.

**Tables and supplements**
- Once a table is accepted, a permit's last change in it decides the answer, and other permits keep the file's. That's proved from `record`, through the table's bytes, to `check`.
- A table is accepted or refused just as described above. One that's out of date holds no change that the checker lacks.
- A supplement holds just the changes after its start, and takes at most 64 bytes more than they do in a table.
- It fails with `:other_file` or `:gap` just as described above. Otherwise it does what its whole table would, unless its hash misses a disagreement. Even then, the checker loses no change.
- A device that fetches a whole table, or asks with its own count, never gets a gap. If the register's table is for the same file and continues its own, it ends up with all of it.
- As long as the register keeps recording in one table, a late download never undoes a revocation. However tables and supplements are lost, repeated or reordered, the checker answers as of the newest that left no gap, and is never told that it has diverged.

**Pairs**
- A pair is accepted or refused just as described above, in that order.
- A checker's cutoff never moves back. Until it moves on, the checker keeps its file and every change that it had.
- No pair is accepted whose cutoff is more than 24 hours after the time given, so none can shut out a file with a cutoff later than that.
- Any other later file that the register has built is accepted with its own table, and the checker then answers from that pair's lists and changes.
- After any accepted pair, a checker is just like a newly opened one that has taken that table. So it never answers from one file with another's table.

**Bad input**
- A refused table, supplement or pair changes nothing.
- A file, a table or a supplement is refused if any one byte has changed.
- No input makes the package panic, except a negative count for `supplement_after`, or running out of memory.
- `build`, `open`, `decode`, `apply`, `take_pair` and `check` always end, and `check` doesn't allocate.

**Where the proofs stop**
- They take your lists, times and cutoffs as given, and don't remove the duties or the limits above. They don't say that a checker catches up with a register that has lost a change, or even notices.
- They're about one checker, from when it's opened until a restart, and take it to run the same version as the register.
- They assume the claims of Stet's std, cursor and xxh, which are proved separately, and that work on several cores gives a plain loop's result.

## What's only tested
`stet test --scripts` checks these on examples.
- The size of a file, on registers of ten million, and how little repeated numbers add. A builder that stored every number exactly would pass the proofs.
- That layers stop just when NOTES.md says, and that the lists' order doesn't show. The builder has to write the same bytes as a plain one, with real hash collisions and groups that are split among cores.
- That the bytes are in the formats described, and that kept downloads can still be read. Large filters are tested at a few known bits.
- Which failure a bad download gets, and that one is refused if it's cut short or damaged in several bytes. A CRC misses such damage about once in 2^64 times.
- The time to make and take a supplement, on a table of a million changes.
- That a supplement's hash tells different changes apart, in short tables, long recalls and a large table. Taken 12 bits at a time, it misses orderly disagreements about as often as random numbers would. The figure of 2^64 isn't proved, and takes SipHash to look random. A constant hash would pass the proofs.
- The text of each failure.
- Whole histories with rebuilds, pairs, tables, supplements and backups, against a model.
