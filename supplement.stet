// The end of an exception table, for a checker that already has the rest.

part of exceptions

pub type Supplement {
  pub readonly file_id: u64,
  pub readonly start: Size,           // How many of the table's changes are left out
  pub readonly checksum_before: u64,  // It stands in for those changes.
  pub readonly changes: List<Change>,
}

// Whether this is what the table gives as its supplement after `start`.
pub spec fn Supplement.is_end_of(self, whole: Exceptions) -> Bool {
  @file_id == whole.file_id
    and @start <= whole.changes.size
    and @checksum_before == checksum_of(whole.changes[..@start])
    and @changes == whole.changes[@start..]
}

// Returns the changes after the first `count`. If there are fewer, it starts at the table's end.
pub fn Exceptions.supplement_after(self, count: Int) -> Supplement {
  require count >= 0
  claim result.start == min(count, @changes.size) and result.is_end_of(self)

  start = min(count, @changes.size)
  Supplement {
    file_id: @file_id,
    start,
    checksum_before: @checksums[start],
    changes: copy @changes[start..],
  }
}

pub spec fn checksum_of(changes: [Change]) -> u64 {
  last = changes.last() else return 0
  checksum_after(checksum_of(changes[..changes.size - 1]), last)
}

// The CRC-64/XZ runs over each change in turn: eight little-endian bytes that hold twice its
// number's size, plus one if it's revoked, and then its number. Without the size, two lists of
// changes could run together into the same bytes.
fn checksum_after(before: u64, change: Change) -> u64 {
  head = 2 * u64(change.number.size) + if change.status == :revoked { 1 } else { 0 }
  crc.crc64(crc.crc64(before, head.le_bytes()), change.number)
}
