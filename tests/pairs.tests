// What a checker does with a file and its table, given together.

import cascade { Answer, Checker, Exceptions, Mismatch, Supplement, Unreadable, build }
import ../helpers {
  checker_with, dec_31, feb_1, feb_1_noon, feb_2, february_file, february_table, file_at, issue,
  jan_1, jan_2, january_file, revoke, supplement_of, table_for, table_of, year_2037,
}

const january_changes = [revoke("A-1"), revoke("A-3"), issue("A-5")]

// January's lists, with the year of their cutoff mistyped.
fn mistyped_file() -> List<u8> { file_at(year_2037) }

fn mistyped_table() -> Exceptions { table_for(mistyped_file(), []) }

fn february_checker() -> Checker {
  var checker = Checker.open(february_file())
  checker.update(february_table())
  checker
}

// The answers for A-1 to A-4, which were issued in December, A-5 in January and A-6 in February.
fn answers(checker: Checker) -> List<Answer> {
  issued = [dec_31, dec_31, dec_31, dec_31, jan_2, feb_2]
  List.filled_by(6, at => checker.check("A-{at + 1}", issued[at]))
}

// ## Later files

test "a pair with a later file replaces the checker's file and table" {
  its_table = february_table()
  var checker = checker_with(january_changes)
  checker.take_pair(february_file(), its_table, feb_1_noon)
  expect checker.cutoff() == feb_1
  expect checker.exceptions.encode() == its_table.encode()
  expect answers(checker) == [:revoked, :revoked, :valid, :revoked, :valid, :not_covered]
  expect checker == february_checker()
}

test "after a pair, the old file's changes are refused, and the new file's are taken" {
  var checker = checker_with(january_changes)
  var changes = february_table()
  checker.take_pair(february_file(), changes, feb_1_noon)
  expect checker.update(table_of(january_changes)) fails :other_file
  expect checker.apply(supplement_of(january_changes, 0)) fails :other_file

  changes.record("A-6", :valid)
  checker.apply(Supplement.decode(changes.supplement_after(1).encode()))
  expect checker.check("A-6", feb_2) == :valid
}

test "a checker that has diverged recovers with a later file, even if its table is empty" {
  var checker = checker_with([revoke("A-1"), issue("A-5")])
  expect checker.update(table_of(january_changes)) fails :diverged

  checker.take_pair(february_file(), table_for(february_file(), []), feb_1_noon)
  expect answers(checker) == [:revoked, :valid, :valid, :revoked, :valid, :not_covered]

  checker.update(february_table())
  expect checker.check("A-2", dec_31) == :revoked
}

test "a later pair that lacks a revocation undoes it, until its table has it" {
  file = file_at(feb_1)
  var checker = checker_with([revoke("A-1")]), changes = Exceptions.new(file)
  checker.take_pair(file, changes, feb_1_noon)
  expect checker.check("A-1", dec_31) == :valid

  changes.record("A-1", :revoked)
  checker.apply(Supplement.decode(changes.supplement_after(0).encode()))
  expect checker.check("A-1", dec_31) == :revoked
}

test "a later file is refused with another file's table, and first of all if it can't be read" {
  file = february_file()
  cut_short = file[..file.size - 1]
  (old_table, new_table) = (table_of(january_changes), february_table())
  var checker = checker_with(january_changes)
  expect checker.take_pair(file, old_table, feb_1_noon) fails Mismatch.other_file
  expect checker.take_pair(cut_short, new_table, feb_1_noon) fails Unreadable.damaged
  expect checker.take_pair(cut_short, old_table, feb_1_noon) fails Unreadable.damaged
  expect checker.take_pair(new_table.encode(), new_table, feb_1_noon) fails Unreadable.wrong_kind

  expect checker.cutoff() == jan_1
  expect checker.exceptions.encode() == old_table.encode()
  expect checker.check("A-2", dec_31) == :valid
}

// ## Files that aren't later

test "a pair with an earlier file is refused as older, unless its table is another file's" {
  old_table = table_of(january_changes)
  var checker = february_checker()
  expect checker.take_pair(january_file(), old_table, feb_1_noon) fails Mismatch.older_file
  expect checker.take_pair(january_file(), february_table(), feb_1_noon) fails Mismatch.other_file

  expect checker.cutoff() == feb_1
  expect answers(checker) == [:revoked, :revoked, :valid, :revoked, :valid, :not_covered]
}

test "a different file is refused with the checker's cutoff, and accepted with any later one" {
  changes = [issue("A-5"), revoke("A-2")]
  rival = build(["A-2"], ["A-1", "A-3", "A-4"], jan_1)
  var checker = checker_with(january_changes)
  expect checker.take_pair(rival, table_for(rival, changes), feb_1_noon) fails Mismatch.same_cutoff
  expect checker.take_pair(rival, table_of(january_changes), feb_1_noon) fails Mismatch.other_file
  expect checker.check("A-2", dec_31) == :valid

  now = jan_1 + each(1s, 1us, 24h * 365_000)
  later = build(["A-2"], ["A-1", "A-3", "A-4"], now)
  checker.take_pair(later, table_for(later, changes), now)
  expect checker.check("A-2", dec_31) == :revoked
}

test "a pair with the checker's own file brings its table up to date, and can be repeated" {
  var checker = checker_with(january_changes[..1])
  for _ in 0..2 {
    checker.take_pair(january_file(), table_of(january_changes), feb_1_noon)
    expect answers(checker) == [:revoked, :valid, :revoked, :revoked, :valid, :not_covered]
  }
}

test "a pair with the checker's own file can't undo a revocation by a late or diverged table" {
  var checker = checker_with(january_changes)
  late = table_of(january_changes[..each(0, 1, 2)])
  diverged = table_of([revoke("A-1"), issue("A-5"), revoke("A-2"), issue("A-6")])
  expect checker.take_pair(january_file(), late, feb_1_noon) fails Mismatch.out_of_date
  expect checker.take_pair(january_file(), diverged, feb_1_noon) fails Mismatch.diverged
  expect checker.check("A-3", dec_31) == :revoked
  expect checker == checker_with(january_changes)
}

// ## Cutoffs in the future

test "a pair with a mistyped cutoff doesn't shut out the next one" {
  file = mistyped_file()
  var checker = checker_with([revoke("A-1")])
  expect checker.take_pair(file, mistyped_table(), feb_1_noon) fails Mismatch.future_cutoff
  expect checker.cutoff() == jan_1
  expect checker.check("A-1", dec_31) == :revoked

  checker.take_pair(february_file(), february_table(), feb_1_noon)
  expect checker.check("A-2", dec_31) == :revoked
  expect checker.check("A-6", feb_1 + 10h) == :not_covered
}

test "a pair is accepted from exactly 24 hours before its cutoff" {
  (file, now) = (february_file(), feb_1 - 24h)
  var checker = checker_with([revoke("A-1")])
  expect checker.take_pair(file, february_table(), now - 1us) fails Mismatch.future_cutoff
  expect checker.check("A-2", dec_31) == :valid

  checker.take_pair(file, february_table(), now)
  expect checker.check("A-2", dec_31) == :revoked
}

test "a cutoff that's mistyped by a day shuts out the right file, until there's a later one" {
  slip = feb_1_noon + 24h
  var checker = Checker.open(january_file())
  checker.take_pair(file_at(slip), table_for(file_at(slip), []), feb_1_noon)

  right = build(["A-2", "A-3"], ["A-1", "A-4"], feb_1)
  right_table = table_for(right, [revoke("A-2")])
  expect checker.take_pair(right, right_table, feb_1_noon) fails Mismatch.older_file
  expect checker.check("A-1", dec_31) == :valid and checker.check("A-2", dec_31) == :valid

  rebuilt = build(["A-2", "A-3"], ["A-1", "A-4"], slip + 1us)
  its_table = table_for(rebuilt, [revoke("A-2")])
  expect checker.take_pair(rebuilt, its_table, feb_1_noon) fails Mismatch.future_cutoff
  checker.take_pair(rebuilt, its_table, feb_1_noon + 1us)
  expect checker.check("A-1", dec_31) == :revoked and checker.check("A-2", dec_31) == :revoked
}

test "only an unreadable file and another file's table are decided before a future cutoff" {
  file = mistyped_file()
  cut_short = file[..file.size - 1]
  var checker = Checker.open(january_file())
  expect checker.take_pair(file, february_table(), feb_1_noon) fails Mismatch.other_file
  expect checker.take_pair(cut_short, mistyped_table(), feb_1_noon) fails Unreadable.damaged

  // Each of these is the checker's own file, has its cutoff, or is older.
  checker = Checker.open(file)
  early = each(file, build(["A-1"], [], year_2037), build(["A-1"], [], year_2037 - 24h))
  expect checker.take_pair(early, table_for(early, []), feb_1_noon) fails Mismatch.future_cutoff
  expect checker.take_pair(february_file(), february_table(), feb_1_noon) fails Mismatch.older_file
}

test "a device whose clock is far behind refuses its own pair, but still takes a table" {
  its_table = table_of([revoke("A-1")])
  var checker = Checker.open(january_file())
  expect checker.take_pair(january_file(), its_table, Moment.epoch()) fails Mismatch.future_cutoff
  expect checker.check("A-1", dec_31) == :valid

  checker.update(its_table)
  expect checker.take_pair(january_file(), table_of([]), feb_1_noon) fails Mismatch.out_of_date
  expect checker.check("A-1", dec_31) == :revoked
}

test "a cutoff is judged rightly at both ends of time" {
  first = try Moment.checked_from_micros(-(1 << 59))
  last = try Moment.checked_from_micros(1 << 59)
  file = file_at(last)
  var checker = Checker.open(january_file())
  expect checker.take_pair(file, table_for(file, []), first) fails Mismatch.future_cutoff

  checker.take_pair(file, table_for(file, []), last)
  expect checker.cutoff() == last
}

test "a device that has opened a mistyped file notices, and recovers with a new checker" {
  expect Checker.open(mistyped_file()).cutoff() - feb_1_noon > 24h

  var fresh = Checker.open(february_file())
  fresh.take_pair(february_file(), february_table(), feb_1_noon)
  expect fresh.cutoff() - feb_1_noon <= 24h
  expect fresh.check("A-2", dec_31) == :revoked
  expect fresh.check("A-6", feb_1 + 10h) == :not_covered
}
