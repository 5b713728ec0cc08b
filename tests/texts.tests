// The text that each failure is shown as.

import cascade { Checker, Exceptions, build }
import ../helpers {
  checker_with, failure_text, feb_1, feb_1_noon, february_file, february_table, file_at,
  four_changes, in_format, jan_1, jan_2, january_file, revoke, supplement_of, table_for, table_of,
  year_2037,
}

test "a conflict is shown with its permit's number" {
  expect failure_text(() => build(["A-1", "A-2", "A-3"], ["A-2", "A-4"], jan_1))
    == "permit A-2 is listed as both valid and revoked"
}

test "each unreadable download is shown with its own reason" {
  (file, download) = (january_file(), table_of([]).encode())
  expect failure_text(() => Checker.open(download))
    == "the download isn't of the kind that was expected"
  expect failure_text(() => Checker.open(file[..file.size - 1]))
    == "the download is damaged or incomplete"
  expect failure_text(() => Checker.open(in_format(2, file)))
    == "the download has format 2, which this version can't read"
}

test "each refused table is shown with its own reason" {
  var checker = checker_with([revoke("A-1")])
  expect failure_text(() => checker.update(table_of([revoke("A-2")])))
    == "the exception table disagrees with the one that the checker has, so a new file is needed"
  expect failure_text(() => checker.update(table_of([])))
    == "the exception table is older than the one that the checker has"
  expect failure_text(() => checker.update(Exceptions.new(file_at(jan_2))))
    == "the exception table was made for another file"
}

test "a gap is shown with its own reason" {
  supplement = supplement_of(four_changes, each(2, 4, 9))
  var checker = checker_with(four_changes[..1])
  expect failure_text(() => checker.apply(supplement))
    == "the supplement starts after changes that the checker doesn't have"
}

test "each refused pair is shown with its own reason" {
  (older, mistyped) = (january_file(), file_at(year_2037))
  rival = build(["A-2"], ["A-1", "A-3", "A-4"], feb_1)
  var checker = Checker.open(february_file())
  expect failure_text(() => checker.take_pair(older, february_table(), feb_1_noon))
    == "the exception table was made for another file"
  expect failure_text(() => checker.take_pair(mistyped, table_for(mistyped, []), feb_1_noon))
    == "the file's cutoff is in the future"
  expect failure_text(() => checker.take_pair(older, table_for(older, []), feb_1_noon))
    == "the file is older than the one that the checker has"
  expect failure_text(() => checker.take_pair(rival, table_for(rival, []), feb_1_noon))
    == "the file differs from the checker's but has the same cutoff, so a new file is needed"
}
