// Which bytes can be read as a download, and how the rest are refused.

import cascade { Checker, Exceptions, Supplement }
import codec
import ../helpers {
  checker_with, dec_31, failure_text, feb_1_noon, february_file, february_table, four_changes,
  in_format, jan_1, january_file, revoke, table_of,
}
import ../samples { numbered, twins }

// ## Kept downloads

// Downloads outlive the program that made them, so these must never be regenerated.
const first_format_file =
  "52564b4601002034d2f6630600010403119e812ae5774fcab5063e7f8b3f698685a60108a148e8c43180048402"
    + "0851090487000020100208000000000010002001104230303334333736556951557539613571feeaba25fc9f7d"

const first_format_table = "52564b580171feeaba25fc9f7d03010256300002523000034e4557a888d3da3a8be290"

const first_format_supplement =
  "52564b530171feeaba25fc9f7d035df7c033a7fa3b240101025631979c037833e9ded8"

const second_format_supplement =
  "52564b530271feeaba25fc9f7d03d542268daeeb45ed01010256312e17401cb0d9ddf5"

test "a file in the first format still gives the right answers" {
  checker = Checker.open(try codec.from_hex(first_format_file))
  expect checker.cutoff() == jan_1
  expect numbered("V", 150).all(number => checker.check(number, dec_31) == :valid)
  expect numbered("R", 30).all(number => checker.check(number, dec_31) == :revoked)
  expect checker.check(twins[0].0, dec_31) == :valid
  expect checker.check(twins[0].1, dec_31) == :revoked
}

test "a table in the first format still applies to its file" {
  var checker = Checker.open(try codec.from_hex(first_format_file))
  checker.update(Exceptions.decode(try codec.from_hex(first_format_table)))
  expect checker.check("V0", dec_31) == :revoked
  expect checker.check("R0", dec_31) == :valid
  expect checker.check("NEW", jan_1) == :valid
}

test "a supplement in the second format continues its table" {
  var checker = Checker.open(try codec.from_hex(first_format_file))
  checker.update(Exceptions.decode(try codec.from_hex(first_format_table)))
  checker.apply(Supplement.decode(try codec.from_hex(second_format_supplement)))
  expect checker.check("V1", dec_31) == :revoked
}

test "files and tables are still written in the first format" {
  (file, download) = (january_file(), table_of([revoke("A-1")]).encode())
  expect codec.hex(file) == "52564b4601002034d2f66306000101010800000000000800000055f1e6074b1ef0bc"
  expect codec.hex(download) == "52564b580155f1e6074b1ef0bc010103412d31e735470ef56ac8f0"

  var checker = Checker.open(file)
  checker.update(Exceptions.decode(download))
  expect checker.check("A-1", dec_31) == :revoked
}

test "a supplement whose start takes two bytes is written and read as before" {
  recall = List.filled_by(129, at => revoke("B-{at + 1}"))
  download = table_of(recall).supplement_after(128).encode()
  expect codec.hex(download)
    == "52564b530255f1e6074b1ef0bc8001269c0331831d9cb6010105422d3132399bd2e00592a08648"

  var behind = checker_with(recall[..127]), checker = checker_with(recall[..128])
  expect behind.apply(Supplement.decode(download)) fails :gap
  checker.apply(Supplement.decode(download))
  expect checker.check("B-129", dec_31) == :revoked
}

test "a number may be empty or long, and is compared byte for byte" {
  changes = [revoke(""), revoke("é".repeat(100)), revoke("a-1")]
  download = table_of(changes).supplement_after(0).encode()
  expect table_of(changes).encode().size == 232 and download.size == 241

  var checker = Checker.open(january_file())
  checker.apply(Supplement.decode(download))
  expect changes.all(change => checker.check(change.number, dec_31) == :revoked)
  expect checker.check("A-1", dec_31) == :valid
  expect checker.check("é".repeat(99), jan_1) == :not_covered
}

// ## Other formats and kinds

test "a supplement in the first format is refused" {
  hex = each(
    first_format_supplement,
    "52564b530155f1e6074b1ef0bc000000000000000000010103412d31710a50b26a5d6804",
  )

  download = try codec.from_hex(hex)
  expect failure_text(() => Supplement.decode(download))
    == "the download has format 1, which this version can't read"
}

test "a file or a table in a newer format is refused as that, and not as damaged" {
  reason = "the download has format 2, which this version can't read"
  (file, download) = (in_format(2, february_file()), in_format(2, february_table().encode()))
  var checker = checker_with([revoke("A-1")])
  expect failure_text(() => Checker.open(file)) == reason
  expect failure_text(() => checker.take_pair(file, february_table(), feb_1_noon)) == reason
  expect failure_text(() => Exceptions.decode(download)) == reason
}

test "a table can't be started for a file in a newer format, and damage is decided first" {
  file = january_file()
  var newer = in_format(2, file)
  expect failure_text(() => Exceptions.new(newer))
    == "the download has format 2, which this version can't read"

  newer[newer.size - 1] ^= u8(1) << each(0..8)
  expect Exceptions.new(newer) fails :damaged
  expect Checker.open(newer) fails :damaged
  expect Exceptions.new(file[..file.size - 1]) fails :damaged
}

test "a supplement isn't taken for a file or a table, nor either of them for a supplement" {
  download = table_of(four_changes).supplement_after(2).encode()
  expect Checker.open(download) fails :wrong_kind
  expect Exceptions.new(download) fails :wrong_kind
  expect Exceptions.decode(download) fails :wrong_kind
  expect Supplement.decode(january_file()) fails :wrong_kind
  expect Supplement.decode(table_of(four_changes).encode()) fails :wrong_kind
}

// ## Damage

test "a damaged file is refused" {
  var file = january_file()
  file[20] ^= 1
  expect Checker.open(file) fails :damaged
}

test "a file or a table that's cut short, or whose end was never written, is refused" {
  var changes = Exceptions.new(january_file())
  changes.record("A-1", :revoked)
  (file, download) = (january_file(), changes.encode())

  for size in 0..file.size { expect Checker.open(file[..size]) fails :damaged }
  for size in 0..download.size { expect Exceptions.decode(download[..size]) fails :damaged }

  // A download may be given its full size before its bytes arrive.
  expect Checker.open(file[..20] + List.filled(file.size - 20, u8(0))) fails :damaged
  expect Exceptions.decode(download[..13] + List.filled(download.size - 13, u8(0))) fails :damaged
}

test "a supplement with any one byte changed, or that's cut short, is refused" {
  download = table_of(four_changes).supplement_after(2).encode()
  for at in 0..download.size {
    expect Supplement.decode(download[..at]) fails :damaged

    for flipped_bits in 1..=255 {
      var damaged = copy download
      damaged[at] ^= u8(flipped_bits)
      if at < 4 {
        expect Supplement.decode(damaged) fails :wrong_kind
      } else {
        expect Supplement.decode(damaged) fails :damaged
      }
    }
  }
}

test "a table with a false count is refused at once, even with a good CRC" {
  hex = each(
    "52564b580155f1e6074b1ef0bcffffffffffffff7f44b874ca33e7972f",  // None of its 2^56 - 1 changes
    "52564b580155f1e6074b1ef0bc020103412d31ad9d719814154552",      // One of its two
  )

  download = try codec.from_hex(hex)
  expect Exceptions.decode(download) fails :damaged
}
