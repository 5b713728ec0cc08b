// The end of an exception table, for a checker that already has the rest.
//
// Its bytes are inside the wrapping that envelope.stet describes, and its fields are written as in
// encoding.stet.
//
//   8 bytes   the id of the file that it belongs to
//   count     of the changes that are left out, which is its start
//   8 bytes   the history hash of those changes, as `hash_after` works it out
//   count     of changes, each as in a table
//
// The history hash shows whether two tables begin with the same changes. It has nothing to do with
// the wrapping's CRC, or with a file's id.

part of exceptions

pub type Supplement {
  pub readonly file_id: u64,
  pub readonly start: Size,           // How many of the table's changes are left out
  pub readonly checksum_before: u64,  // Their history hash, which stands in for them
  pub readonly changes: List<Change>,
}

// Whether this is what the table gives as its supplement after `start`.
pub spec fn Supplement.is_end_of(self, whole: Exceptions) -> Bool {
  @file_id == whole.file_id
    and @start <= whole.changes.size
    and @checksum_before == history_hash(whole.changes[..@start])
    and @changes == whole.changes[@start..]
}

// Returns the changes after the first `count`. If there are fewer, it starts at the table's end.
pub fn Exceptions.supplement_after(self, count: Int) -> Supplement {
  require count >= 0
  claim result.start == min(count, @changes.size) and result.is_end_of(self)

  start = min(count, @changes.size)
  Supplement {
    file_id: @file_id,
    start,
    checksum_before: @hash_before(start),
    changes: copy @changes[start..],
  }
}

internal fn Exceptions.hash_before(self, start: Size) -> u64 {
  require start <= @changes.size
  claim result == history_hash(@changes[..start])

  @hashes[start]
}

// Whether two lists differ in their first `count` changes, in a way that their hashes miss.
pub spec fn collide(ours: [Change], theirs: [Change], count: Int) -> Bool {
  0 <= count <= min(ours.size, theirs.size)
    and ours[..count] != theirs[..count]
    and history_hash(ours[..count]) == history_hash(theirs[..count])
}

pub spec fn history_hash(changes: [Change]) -> u64 {
  last = changes.last() else return 0
  hash_after(history_hash(changes[..changes.size - 1]), last)
}

// A change is hashed by SipHash-1-3 with a key of zeros, over eight little-endian bytes that hold 1
// if it's revoked or else 0, and then its number. That's XORed into the hash so far, which
// SplitMix64's mixer then scrambles. Changing any of this takes a new version of the format.
//
// A CRC won't do, since it's linear: a difference that's repeated in each change can cancel out.
// The mixer is one to one, so changes that two tables agree on never hide an earlier disagreement.
fn hash_after(before: u64, change: Change) -> u64 {
  head = u64(change.status == :revoked)
  splitmix.mix(before ^ siphash.siphash13([0; 16], head, change.number))
}

// Returns the supplement for checkers to download.
pub fn Supplement.encode(self) -> List<u8> {
  claim envelope.wraps(result, :supplement, supplement_bytes(self))

  var body = List<u8>()
  encoding.write_word(edit body, @file_id)
  leb128.put(edit body, u64(@start))
  encoding.write_word(edit body, @checksum_before)
  write_changes(edit body, @changes)
  envelope.seal(:supplement, body)
}

// Reads what `encode` wrote, to give to a checker.
pub fn Supplement.decode(bytes: [u8]) -> Supplement fails Unreadable {
  claim every sent: Supplement {
    if envelope.wraps(bytes, :supplement, supplement_bytes(sent)) { succeeds and result == sent }
  }

  claim terminates

  encoding.read_whole(envelope.open(:supplement, bytes).body, (edit input) => {
    file_id = encoding.read_word(edit input)
    start = input.varint_size()
    checksum_before = encoding.read_word(edit input)
    var supplement = Supplement { file_id, start, checksum_before, changes: [] }
    read_changes(edit input, edit supplement)
    supplement
  })
}

// A supplement keeps every change that it's sent. It can't tell which ones repeat a status without
// the changes before its start, so those are only dropped when a checker records them.
Supplement is HoldsChanges {
  fn held(self) -> [Change] { @changes }
  fn hold(edit self, take change: Change) { @changes.push(change) }
}

pub spec fn supplement_bytes(supplement: Supplement) -> List<u8> {
  encoding.word_bytes(supplement.file_id)
    + leb128.encoding(supplement.start)
    + encoding.word_bytes(supplement.checksum_before)
    + changes_bytes(supplement.changes)
}
