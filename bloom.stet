// One layer of a cascade: a Bloom filter over 64-bit fingerprints.
//
// A fingerprint has `probe_count` probes, each of which names one bit. Adding it sets those bits,
// and the filter says yes if they're all set. Files depend on where the probes land, so changing
// `probe_hash` or `locate` takes a new version of the format.

must not panic

import splitmix

// With this many probes, mistakes are already as rare as two equal fingerprints.
pub const max_probes = 64

// A filter over a handful of numbers gets this many bytes, since that often saves further layers.
const min_size = 8

const batch_size = 256

pub type ProbeCount = Int where 1 <= it <= max_probes

pub data Filter {
  depth: Size,  // Its place in the stack, which makes its mistakes independent of other layers'.
  probe_count: ProbeCount,
  bits: List<u8>,
} where bits.size > 0

// Returns an empty filter, sized to tell `member_count` fingerprints from `other_count` others.
pub fn Filter.new(depth: Size, member_count: Size, other_count: Size) -> Filter {
  probe_count = best_probe_count(member_count, other_count)

  // 23/16 is about 1/ln 2. That many bits for each probe leaves half of the bits set.
  size = (i128(member_count) * probe_count * 23 + 127) / 128
  Filter { depth, probe_count, bits: List.filled(max(Int(size), min_size), u8(0)) }
}

// Each probe halves the mistakes, and costs 1.44 bits a member. A mistake costs about 3 bits in
// later layers, so probes pay until there are no more mistakes than members.
fn best_probe_count(member_count: Size, other_count: Size) -> ProbeCount {
  for count in 1..max_probes {
    if u64(other_count) >> count <= member_count { return count }
  }

  max_probes
}

pub fn Filter.add(edit self, fingerprint: u64) {
  // A filter never says no to what was added, now or earlier.
  claim @may_have(fingerprint)
  claim every other: u64 {
    if (old self).may_have(other) { @may_have(other) }
  }

  claim @depth == old @depth

  for probe in 0..@probe_count {
    invariant @passes(fingerprint, probe)
    invariant every i in 0..@bits.size { @bits[i] & (old @bits)[i] == (old @bits)[i] }

    (offset, mask) = locate(probe_hash(fingerprint, @depth, probe), @bits.size)
    @bits[offset] |= mask
  }
}

// Returns true for every fingerprint that was added, and for some that weren't.
pub fn Filter.may_have(self, fingerprint: u64) -> Bool {
  claim result == @passes(fingerprint, @probe_count)

  for probe in 0..@probe_count {
    if not @is_set(fingerprint, probe) { return false }
  }

  true
}

// Whether a fingerprint's first `count` probes all find their bits set.
pub spec fn Filter.passes(self, fingerprint: u64, count: Int) -> Bool {
  every probe in 0..min(count, @probe_count) { @is_set(fingerprint, probe) }
}

// Returns the items that `may_have` says yes to, in order.
//
// Half of all probes find their bit set, so a branch on one can't be predicted. This takes a batch
// through one probe at a time instead, and drops the items that miss without branching.
pub fn Filter.matches<T: Copy>(self, items: [T], fingerprint_of: pure fn(T) -> u64) -> List<T> {
  claim result == items.filter(item => @may_have(fingerprint_of(item)))

  var found = List<T>()
  var fingerprints = [u64(0); batch_size], positions = [u8(0); batch_size]
  spec var done = 0
  for batch in items.chunks(batch_size) {
    invariant 0 <= done <= items.size
      and _rest.remaining().flat_map(chunk => chunk) == items[done..]
    invariant found == items[..done].filter(item => @passes(fingerprint_of(item), @probe_count))

    for at, item in batch {
      invariant every i in 0..at {
        positions[i] == i and fingerprints[i] == fingerprint_of(batch[i])
      }

      fingerprints[at] = fingerprint_of(item)
      positions[at] = u8(at)
    }

    var count = batch.size
    for probe in 0..@probe_count {
      invariant count <= batch.size and every i in 0..batch.size { positions[i] < batch.size }
      invariant positions[..count].map(p => batch[p])
        == batch.filter(item => @passes(fingerprint_of(item), probe))

      var kept = 0
      spec before = positions[..count].map(p => batch[p])
      for at in 0..count {
        invariant 0 <= kept <= at and every i in 0..batch.size { positions[i] < batch.size }
        invariant every i in at..count { batch[positions[i]] == before[i] }
        invariant positions[..kept].map(p => batch[p])
          == before[..at].filter(item => @is_set(fingerprint_of(item), probe))

        position = positions[at]
        positions[kept] = position
        kept += Int(@is_set(fingerprints[position], probe))
      }

      count = kept
      proof one_more_probe(self, batch, fingerprint_of, probe)
    }

    spec earlier = found
    for at, position in positions[..count] {
      invariant found == earlier + positions[..at].map(p => batch[p])

      found.push(batch[position])
    }

    spec done += batch.size
  }

  found
}

// Taking the items that are left through the next probe leaves those that pass all probes so far.
proof fn one_more_probe<T: Exact>(
  filter: Filter,
  items: [T],
  fingerprint_of: fn(T) -> u64,
  probe: Size,
) {
  require probe < filter.probe_count
  claim identical(
    items
      .filter(item => filter.passes(fingerprint_of(item), probe))
      .filter(item => filter.is_set(fingerprint_of(item), probe)),
    items.filter(item => filter.passes(fingerprint_of(item), probe + 1)),
  )
}

inline fn Filter.is_set(self, fingerprint: u64, probe: Size) -> Bool {
  (offset, mask) = locate(probe_hash(fingerprint, @depth, probe), @bits.size)
  (@bits[offset] & mask) != 0
}

// The fingerprint seeds a SplitMix64 stream, and each probe of each layer has its own item of it.
inline fn probe_hash(fingerprint: u64, depth: Size, probe: Size) -> u64 {
  position = u64(depth) * max_probes + u64(probe) + 1
  splitmix.mix(fingerprint +% position *% splitmix.increment)
}

// The hash's high bits choose a byte, with no division, and its low bits choose a bit of that byte.
inline fn locate(hash: u64, size: Size) -> (Size, u8) {
  require size > 0
  claim result.0 < size

  (Size(hash.mul_high(u64(size))), u8(1) << Int(hash & 7))
}
