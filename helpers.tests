// The days, files and tables that the tests share.
//
// Permits A-1 to A-4 were issued in December 2026, A-5 in January 2027 and A-6 in February.

import crc
import ./cascade { Change, Checker, Exceptions, Supplement, build }

// ## Days

// Each is the start of its day in UTC, unless it says otherwise.
pub const dec_31 = jan_1 - 24h
pub const jan_1 = Moment.from_seconds(1_798_761_600)  // 2027
pub const jan_2 = jan_1 + 24h
pub const feb_1 = jan_1 + 24h * 31
pub const feb_1_noon = feb_1 + 12h
pub const feb_2 = feb_1 + 24h
pub const year_2037 = Moment.from_seconds(2_114_380_800)

// ## Changes

pub fn revoke(number: Str) -> Change { Change { number, status: :revoked } }
pub fn reinstate(number: Str) -> Change { Change { number, status: :valid } }

// A table records a new permit just as it does a reinstated one.
pub fn issue(number: Str) -> Change { Change { number, status: :valid } }

pub const four_changes = [revoke("A-1"), revoke("A-2"), reinstate("A-1"), issue("A-5")]

pub fn record_each(edit exceptions: Exceptions, changes: [Change]) {
  for change in changes { exceptions.record(change.number, change.status) }
}

// ## Files

// January's lists, built with any cutoff.
pub fn file_at(cutoff: Moment) -> List<u8> { build(["A-1", "A-2", "A-3"], ["A-4"], cutoff) }

pub fn january_file() -> List<u8> { file_at(jan_1) }
pub fn february_file() -> List<u8> { build(["A-2", "A-3", "A-5"], ["A-1", "A-4"], feb_1) }

// Marks a download as being in another format, under a good CRC.
pub fn in_format(version: u8, download: [u8]) -> List<u8> {
  var bytes = copy download[..download.size - 8]
  bytes[4] = version
  bytes.put_le64(crc.crc64(0, bytes))
  bytes
}

// ## Tables, supplements and checkers

// A file's table, as a checker would download it.
pub fn table_for(file: [u8], changes: [Change]) -> Exceptions {
  var exceptions = Exceptions.new(file)
  record_each(edit exceptions, changes)
  Exceptions.decode(exceptions.encode())
}

// This and the next two are for January's file.
pub fn table_of(changes: [Change]) -> Exceptions { table_for(january_file(), changes) }

pub fn supplement_of(changes: [Change], count: Int) -> Supplement {
  Supplement.decode(table_of(changes).supplement_after(count).encode())
}

pub fn checker_with(changes: [Change]) -> Checker {
  var checker = Checker.open(january_file())
  checker.update(table_of(changes))
  checker
}

pub fn february_table() -> Exceptions { table_for(february_file(), [revoke("A-2")]) }

// ## Failures

// The text that a call's failure is shown as, or none if it succeeds.
pub fn failure_text<T, E: Shown>(call: fn() -> T fails E) -> Text? {
  _ = call() catch failure { return "{failure}" }
  none
}
