// The wrapping of everything that a checker downloads:
//
//   4 bytes   a tag that says what it is
//   1 byte    the version of that kind's format
//   any size  the body
//   8 bytes   the CRC-64/XZ of all that comes before, little-endian
//
// The CRC shows damage to the download.

must not panic

import crc

const header_size = 5
const crc_size = 8

pub table Kind | tag: Str | version: u8 {
  file         | "RVKF"   | 1
  exceptions   | "RVKX"   | 1
  supplement   | "RVKS"   | 2
}

// Why a download couldn't be read. After `unknown_version`, downloading it again won't help.
pub type Unreadable = wrong_kind | unknown_version(u8) | damaged

Unreadable is Shown {
  fn text(self) -> Text {
    match self {
      :wrong_kind => "the download isn't of the kind that was expected"
      :unknown_version(found) => "the download has format {found}, which this version can't read"
      :damaged => "the download is damaged or incomplete"
    }
  }
}

pub data Contents { body: [u8], crc: u64 }

// Whether these bytes are this body, wrapped.
pub spec fn wraps(bytes: [u8], kind: Kind, body: [u8]) -> Bool {
  end = header_size + body.size
  bytes.size == end + crc_size
    and bytes[..end] == kind.tag.bytes + [kind.version] + body
    and stored_crc(bytes) == crc.crc64_of(0, bytes[..end])
}

// The number in the last eight bytes, whether or not it's the right CRC for the rest.
pub spec fn stored_crc(bytes: [u8]) -> Int { little_endian(bytes[max(bytes.size - crc_size, 0)..]) }

pub fn seal(kind: Kind, body: [u8]) -> List<u8> {
  claim wraps(result, kind, body)

  var bytes = concat([kind.tag, [kind.version], body])
  bytes.put_le64(crc.crc64(0, bytes))
  bytes
}

pub fn open(kind: Kind, bytes: [u8]) -> Contents fails Unreadable {
  // It accepts what `seal` returns, and nothing else.
  claim if succeeds {
    wraps(bytes, kind, result.body) and result.crc == stored_crc(bytes)
  }

  claim every body: List<u8> {
    if wraps(bytes, kind, body) { succeeds and result.body == body }
  }

  if bytes.size < header_size + crc_size { fail :damaged }
  if not bytes.starts_with(kind.tag) { fail :wrong_kind }

  end = bytes.size - crc_size
  stored = bytes.load_le64(end)
  if stored != crc.crc64(0, bytes[..end]) { fail :damaged }

  // This comes after the CRC, so that damage isn't taken for a newer format.
  found = bytes[header_size - 1]
  if found != kind.version { fail :unknown_version(found) }
  Contents { body: bytes[header_size..end], crc: stored }
}

pub spec fn differs_only_at(bytes: [u8], damaged: [u8], at: Int) -> Bool {
  damaged.size == bytes.size
    and 0 <= at < bytes.size
    and every i in 0..bytes.size { (damaged[i] != bytes[i]) == (i == at) }
}

// Damage to any one byte is noticed, wherever it is.
pub proof fn one_wrong_byte_shows(bytes: [u8], damaged: [u8], at: Size, kind: Kind) {
  require differs_only_at(bytes, damaged, at)
  claim if open(kind, bytes) succeeds { open(kind, damaged) fails }

  end = bytes.size - crc_size
  if at < end { crc.crc64_shows_change(0, bytes[..end], at, damaged[at]) }
}
