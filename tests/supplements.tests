// What a checker does with a supplement.

import cascade { Checker, Exceptions, Supplement, build }
import ../helpers {
  checker_with, dec_31, file_at, four_changes, in_format, jan_1, jan_2, january_file, record_each,
  revoke, supplement_of, table_for, table_of,
}

fn serials(series: Str, count: Size) -> List<Text> {
  List.filled_by(count, at => "PERMIT-2026-{series}-{(at + 1).zero_pad(6)}")
}

// ## Supplements that are accepted

test "a supplement brings a checker up to the register's table, and can be repeated" {
  whole = table_of(four_changes)
  var checker = checker_with(four_changes[..2])
  checker.apply(supplement_of(four_changes, 2))
  expect checker.check("A-1", dec_31) == :valid
  expect checker.check("A-2", dec_31) == :revoked
  expect checker.check("A-4", dec_31) == :revoked
  expect checker.check("A-5", jan_2) == :valid
  expect checker.check("A-6", jan_2) == :not_covered
  expect checker.exceptions.encode() == whole.encode()

  for count in [2, 4] {
    checker.apply(supplement_of(four_changes, count))
    expect checker.exceptions.encode() == whole.encode()
  }

  checker.update(whole)
  expect checker.exceptions.encode() == whole.encode()
}

test "a checker can pass on a supplement, which may overlap what another has" {
  var first = Checker.open(january_file()), second = checker_with(four_changes[..3])
  first.apply(supplement_of(four_changes, 0))
  second.apply(Supplement.decode(first.exceptions.supplement_after(1).encode()))
  expect first.exceptions.changes == four_changes
  expect second.exceptions.changes == four_changes
}

test "a device that restores its saved table carries on with supplements" {
  var checker = Checker.open(january_file()), restarted = Checker.open(january_file())
  checker.apply(supplement_of(four_changes[..3], 0))
  restarted.update(Exceptions.decode(checker.exceptions.encode()))
  restarted.apply(supplement_of(four_changes, 3))
  expect restarted.exceptions == table_of(four_changes)
}

test "a change that repeats its permit's status, as no table's does, adds nothing" {
  // This is the supplement after 1, with A-1 written over A-2 and its CRC mended.
  var download = table_of(four_changes[..2]).supplement_after(1).encode()
  download[download.size - 9] = '1'

  var checker = checker_with(four_changes[..1])
  checker.apply(Supplement.decode(in_format(2, download)))
  expect checker.exceptions == table_of(four_changes[..1])
}

test "another program's supplement that repeats a status can have diverged when it comes again" {
  // This is [A-1 revoked, A-1 revoked, A-3 revoked], with A-1 written over A-2 in the same way.
  var download = supplement_of([revoke("A-1"), revoke("A-2"), revoke("A-3")], 0).encode()
  download[download.size - 14] = '1'
  arrived = Supplement.decode(in_format(2, download))
  expect arrived.changes == [revoke("A-1"), revoke("A-1"), revoke("A-3")]

  var checker = Checker.open(january_file())
  checker.apply(arrived)
  expect checker.apply(arrived) fails :diverged
  expect checker.exceptions.changes == [revoke("A-1"), revoke("A-3")]
}

// ## Supplements that are refused

test "a supplement for another file is refused as that, even if it would leave a gap" {
  var checker = Checker.open(january_file()), changes = Exceptions.new(file_at(jan_2))
  record_each(edit changes, four_changes)
  download = changes.supplement_after(each(0, 3)).encode()
  expect checker.apply(Supplement.decode(download)) fails :other_file
}

test "a supplement that starts too late leaves a gap, until the checker has caught up" {
  var checker = checker_with(four_changes[..1])
  for count in [2, 4, 9] {
    expect checker.apply(supplement_of(four_changes, count)) fails :gap
  }

  expect checker.check("A-1", dec_31) == :revoked
  expect checker.check("A-2", dec_31) == :valid
  expect checker.check("A-5", jan_2) == :not_covered
  expect checker.apply(supplement_of(four_changes, 1)) succeeds
  expect checker.apply(supplement_of(four_changes, 9)) succeeds
}

test "a gap hides a divergence until the device asks again" {
  var checker = checker_with([revoke("A-3")])
  expect checker.apply(supplement_of(four_changes, 2)) fails :gap
  expect checker.apply(supplement_of(four_changes, 1)) fails :diverged
  expect checker.check("A-5", jan_2) == :not_covered
}

test "a supplement of an older table is out of date" {
  var checker = checker_with(four_changes)
  expect checker.apply(supplement_of(four_changes[..2], each(0, 1, 4))) fails :out_of_date
  expect checker.check("A-1", dec_31) == :valid
}

test "a supplement has diverged whether it disagrees before its start or after" {
  (known, count) = each(
    ([revoke("A-3"), revoke("A-2")], 2),
    ([revoke("A-2"), revoke("A-1")], 2),
    ([revoke("A-1"), revoke("A-3")], 1),
  )

  var checker = checker_with(known)
  expect checker.apply(supplement_of(four_changes, count)) fails :diverged
  expect checker.check("A-5", jan_2) == :not_covered
  expect checker.exceptions.changes == known
}

test "an empty supplement of a shorter table can have diverged" {
  var checker = checker_with(four_changes)
  expect checker.apply(supplement_of([revoke("A-3")], 4)) fails :diverged
}

test "a supplement has diverged if the register recalled the same serials of another series" {
  count = each(2_114, 4_228, 6_342)
  (lost, kept) = (serials("AAAA", count), serials("LOIR", count))
  file = build(lost + kept + ["A-1"], [], jan_1)
  var changes = table_for(file, kept.map(number => revoke(number)))
  var checker = Checker.open(file), in_step = Checker.open(file)
  checker.update(table_for(file, lost.map(number => revoke(number))))
  in_step.update(changes)
  expect checker.update(changes) fails :diverged

  for _ in 0..2 {
    arrived = Supplement.decode(changes.supplement_after(count).encode())
    expect checker.apply(arrived) fails :diverged
    in_step.apply(arrived)
    changes.record("A-1", :revoked)
  }

  expect checker.exceptions.changes == lost.map(number => revoke(number))
  expect in_step.exceptions == changes
}
