// The wrapping of everything that a checker downloads:
//
//   4 bytes   a tag that says what it is
//   1 byte    the version of its format, which is 1
//   any size  the body
//   8 bytes   the CRC-64/XZ of all that comes before, little-endian

must not panic

import crc

const version: u8 = 1
const header_size = 5
const checksum_size = 8

pub table Kind | tag: Str {
  file         | "RVKF"
  exceptions   | "RVKX"
}

// Why a download couldn't be read.
pub type Unreadable = wrong_kind | unknown_version(u8) | damaged

Unreadable is Shown {
  fn text(self) -> Text {
    match self {
      :wrong_kind => "the download isn't of the kind that was expected"
      :unknown_version(found) => "the download has format {found}, and only {version} can be read"
      :damaged => "the download is damaged or incomplete"
    }
  }
}

pub data Contents { body: [u8], checksum: u64 }

pub fn seal(kind: Kind, body: [u8]) -> List<u8> {
  var bytes = concat([kind.tag, [version], body])
  bytes.put_le64(crc.crc64(0, bytes))
  bytes
}

pub fn open(kind: Kind, bytes: [u8]) -> Contents fails Unreadable {
  if bytes.size < header_size + checksum_size { fail :damaged }
  if not bytes.starts_with(kind.tag) { fail :wrong_kind }

  end = bytes.size - checksum_size
  checksum = bytes.load_le64(end)
  if checksum != crc.crc64(0, bytes[..end]) { fail :damaged }

  // This comes after the checksum, so that damage isn't taken for a newer format.
  found = bytes[header_size - 1]
  if found != version { fail :unknown_version(found) }
  Contents { body: bytes[header_size..end], checksum }
}
