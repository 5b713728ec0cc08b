// What a checker does with a whole exception table.

import cascade { Checker, Exceptions, build }
import codec
import ../helpers {
  checker_with, dec_31, february_file, february_table, file_at, jan_1, jan_2, january_file,
  reinstate, revoke, supplement_of, table_for, table_of,
}

test "exceptions revoke, reinstate and cover permits" {
  var checker = Checker.open(january_file()), changes = Exceptions.new(january_file())
  changes.record("A-1", :revoked)
  changes.record("A-4", :valid)
  changes.record("A-5", :valid)
  changes.record("A-6", :revoked)
  checker.update(Exceptions.decode(changes.encode()))

  expect checker.check("A-1", dec_31) == :revoked
  expect checker.check("A-2", dec_31) == :valid
  expect checker.check("A-4", dec_31) == :valid
  expect checker.check("A-5", jan_1) == :valid
  expect checker.check("A-6", jan_1) == :revoked
  expect checker.check("A-7", jan_1) == :not_covered
}

test "a change that repeats a status in another program's table is dropped as it's read" {
  // This is [A-1 revoked, A-1 revoked, A-2 revoked].
  hex = "52564b580155f1e6074b1ef0bc030103412d310103412d310103412d32ecf3a37133409c45"
  arrived = Exceptions.decode(try codec.from_hex(hex))
  expect arrived.changes == [revoke("A-1"), revoke("A-2")]
  expect codec.hex(arrived.encode())
    == "52564b580155f1e6074b1ef0bc020103412d310103412d32555d4c88e0e16e7e"

  var checker = Checker.open(january_file())
  checker.update(arrived)
  checker.update(arrived)
  checker.apply(supplement_of([revoke("A-1"), revoke("A-2"), revoke("A-3")], 2))
  expect checker.check("A-3", dec_31) == :revoked
}

// ## Tables that are out of date

test "an older table can't undo a revocation" {
  var checker = Checker.open(january_file()), changes = Exceptions.new(january_file())
  changes.record("A-4", :valid)
  monday = changes.encode()
  changes.record("A-4", :revoked)
  checker.update(changes)
  checker.update(changes)

  expect checker.update(Exceptions.decode(monday)) fails :out_of_date
  expect checker.check("A-4", dec_31) == :revoked
}

test "a table with just the first few of the checker's changes, or none, is out of date" {
  var checker = checker_with([revoke("A-1"), revoke("A-2")])
  expect checker.update(table_of([revoke("A-1")])) fails :out_of_date
  expect checker.update(table_of([])) fails :out_of_date
  expect checker.update(table_of([revoke("A-1"), revoke("A-2")])) succeeds
}

// ## Tables that have diverged

test "a table that disagrees has diverged, and one that continues the checker's is still taken" {
  var checker = checker_with([revoke("A-1")])
  expect checker.update(table_of([revoke("A-2")])) fails :diverged
  expect checker.check("A-1", dec_31) == :revoked
  expect checker.check("A-2", dec_31) == :valid

  checker.update(table_of([revoke("A-1"), revoke("A-3")]))
  expect checker.check("A-3", dec_31) == :revoked
}

test "a table can diverge though it's shorter, or has only changes that the checker has" {
  var checker = checker_with([revoke("A-1"), revoke("A-2")])
  expect checker.update(table_of([revoke("A-3")])) fails :diverged
  expect checker.update(table_of([revoke("A-2")])) fails :diverged
  expect checker.update(table_of([revoke("A-2"), revoke("A-1")])) fails :diverged
}

test "a table can diverge by a status alone, or though it's longer and has all the changes" {
  var checker = checker_with([revoke("A-1")])
  expect checker.update(table_of([reinstate("A-1")])) fails :diverged
  expect checker.update(table_of([revoke("A-2"), revoke("A-1"), revoke("A-3")])) fails :diverged
  expect checker.check("A-1", dec_31) == :revoked
  expect checker.check("A-3", dec_31) == :valid
}

test "a table that skips one of the checker's changes has diverged" {
  var checker = checker_with([reinstate("A-4"), revoke("A-4"), revoke("A-1")])
  expect checker.update(table_of([reinstate("A-4")])) fails :out_of_date
  expect checker.update(table_of([reinstate("A-4"), revoke("A-1")])) fails :diverged
  expect checker.check("A-4", dec_31) == :revoked
}

test "a table that was started afresh can't undo a revocation, however long it is" {
  var checker = Checker.open(january_file()), changes = Exceptions.new(january_file())
  changes.record("A-1", :revoked)
  checker.update(changes)

  changes = Exceptions.new(january_file())
  changes.record("A-2", :revoked)
  changes.record("A-3", :revoked)
  expect checker.update(changes) fails :diverged
  expect checker.check("A-1", dec_31) == :revoked
}

test "once a register loses a published change, its tables are refused until there's a new file" {
  var checker = Checker.open(january_file()), changes = Exceptions.new(january_file())
  backup = changes.encode()
  changes.record("A-1", :revoked)
  checker.update(changes)

  changes = Exceptions.decode(backup)
  changes.record("A-2", :revoked)
  changes.record("A-1", :revoked)
  expect checker.update(changes) fails :diverged
  expect checker.exceptions.changes == [revoke("A-1")]
}

// ## Tables for another file

test "a table for another file is neither out of date nor diverged" {
  var checker = checker_with([revoke("A-1")]), changes = Exceptions.new(file_at(jan_2))
  expect checker.update(changes) fails :other_file
  changes.record("A-2", :revoked)
  expect checker.update(changes) fails :other_file
}

test "a table for last month's file is refused, even if the register is the same" {
  var changes = Exceptions.new(file_at(jan_1 - 24h * 30))
  changes.record("A-4", :valid)

  var checker = Checker.open(january_file())
  expect checker.update(changes) fails :other_file
  expect checker.check("A-4", dec_31) == :revoked
}

// ## What README.md leaves to the device and the register

test "a device whose saved table is refused lacks its revocations, until it has the current one" {
  saved = february_table().encode()
  var checker = Checker.open(february_file())
  expect Exceptions.decode(saved[..saved.size - 1]) fails :damaged
  expect checker.update(table_of([revoke("A-1")])) fails :other_file

  // The checker can't tell that it has lost a table, so the device has to warn.
  expect checker == Checker.open(february_file())
  expect checker.check("A-2", dec_31) == :valid

  checker.update(february_table())
  expect checker.check("A-2", dec_31) == :revoked
}

test "after a rebuild at noon, that day's permits aren't covered until the table names them" {
  file = build(["A-1", "A-2", "A-3"], ["A-4", "A-5"], jan_1 + 12h)
  end_of_day = jan_2 - 1us
  var checker = Checker.open(file)
  expect checker.check("A-4", jan_1 - 1us) == :revoked
  expect checker.check("A-5", end_of_day) == :not_covered
  expect checker.check("A-6", end_of_day) == :not_covered

  checker.update(table_for(file, [revoke("A-5")]))
  expect checker.check("A-5", end_of_day) == :revoked
  expect checker.check("A-6", end_of_day) == :not_covered
}
