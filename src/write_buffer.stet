// The writes that aren't in a run yet, as the log has them: in the order that they were made.
//
// Anyone can pick keys by their filter hashes, so those only go in the sieve, where the worst that
// a key can do is to get through. The slots go by a hash that depends on a secret.
import siphash
import ./batch { Write }
import ./entry { Entry, Place }
import ./filter

// A slot has the top of a key's slot hash, a flag, and one more than the number of its first write.
const number_bits = 47
const number_mask: u64 = (1 << number_bits) - 1
const is_rewritten: u64 = 1 << number_bits
const hash_mask: u64 = ~(number_mask | is_rewritten)

// A write's number is its place in `starts`. The first `indexed` of them can be looked up.
pub type WriteBuffer {
  pub readonly entries: List<u8> = [],
  pub readonly starts: List<Size> = [],
  secret: [u8; 16],
  indexed: Size = 0,
  key_count: Size = 0,
  slots: List<u64> = [0],
  sieve: List<u8> = [0],                    // as many bytes as slots, with a bit set for each key
  rewrites: Map<Size, List<Size>> = Map(),  // a key's later writes, by its first
}

fn new_secret() -> [u8; 16] {
  var secret = [u8(0); 16]
  secret.copy_from(Random.bytes(16))
  secret
}

pub fn WriteBuffer.new() -> WriteBuffer { WriteBuffer { secret: new_secret() } }

// Returns none unless the bytes are whole entries.
pub fn WriteBuffer.of(take entries: List<u8>) -> WriteBuffer? {
  var starts = List<Size>(), at: Size = 0
  while at < entries.size {
    starts.push(at)
    at = (try entry.place_at(entries, at)).end
  }

  WriteBuffer { entries, starts, secret: new_secret() }
}

pub inline fn WriteBuffer.add(edit self, added: Entry) {
  @starts.push(@entries.size)
  added.append_to(edit @entries)
}

// The last flush left the buffer's memory in the other cores' caches. Long copies take it back much
// faster than short ones, so entries are gathered in pieces of this size first.
const piece_size = 16 << 10

// Adds writes until the buffer has at least `limit` bytes, and returns how many it added.
pub simd fn WriteBuffer.add_until(edit self, limit: Size, writes: [Write], text: [u8]) -> Size {
  var piece = List<u8>(), count: Size = 0
  while count < writes.size and @entries.size < limit {
    room = min(limit - @entries.size, piece_size)
    while count < writes.size and piece.size < room {
      @starts.push(@entries.size + piece.size)
      writes[count].append_to(edit piece, text)
      count += 1
    }

    // The list would otherwise double once more, just before the flush.
    if 2 * @entries.size >= limit { @entries.reserve_exact(limit + piece_size - @entries.size) }
    @entries.extend(piece)
    piece.clear()
  }

  count
}

pub fn WriteBuffer.clear(edit self) {
  @entries.clear()
  @starts.clear()
  @slots.fill(0)
  @sieve.fill(0)
  @rewrites.clear()
  @indexed = 0
  @key_count = 0
}

// `place` and `key`, for claims.
pub spec fn WriteBuffer.place_of(self, number: Int) -> Place? {
  entry.entry_at(@entries, try @starts.get(number))
}

pub spec fn WriteBuffer.key_of(self, number: Int) -> [u8] {
  @place_of(number)?.key.bytes(@entries) else []
}

pub spec fn WriteBuffer.is_last_of_its_key(self, number: Int) -> Bool {
  every later in number + 1..@starts.size { @key_of(later) != @key_of(number) }
}

pub inline fn WriteBuffer.place(self, number: Size) -> Place {
  claim result == @place_of(number)

  entry.place_at(@entries, @starts[number]) else panic("the buffer holds whole entries")
}

inline fn WriteBuffer.key(self, number: Size) -> [u8] { @place(number).key.of(@entries) }

inline fn first_write(slot: u64) -> Size { Size(slot & number_mask) - 1 }

inline fn WriteBuffer.home(self, hash: u64) -> Size { Size(hash & u64(@slots.size - 1)) }

// It has a type of its own, so that a filter hash can't be passed for it.
pub type SlotHash { bits: u64 }

// This also starts to fetch the key's slot, so hash many keys before you look for any.
pub inline fn WriteBuffer.slot_hash(self, key: [u8]) -> SlotHash {
  bits = siphash.siphash13(@secret, 0, key)
  @slots.prefetch(@home(bits))
  SlotHash { bits }
}

// Returns the key's slot, or else the empty one where it would go.
inline fn WriteBuffer.slot_for(self, key: [u8], hash: SlotHash) -> Size {
  var at = @home(hash.bits)
  loop {
    slot = @slots[at]
    if slot == 0 or ((slot ^ hash.bits) & hash_mask == 0 and @key(first_write(slot)) == key) {
      return at
    }

    at = (at + 1) & (@slots.size - 1)
  }
}

// Lets every write so far be looked up. A load with no lookups never pays for this.
pub fn WriteBuffer.index(edit self) {
  // Growing hashes every key again, so it's done first, with room for each write to be a new key.
  needed = 2 * (@key_count + @starts.size - @indexed)
  if needed > @slots.size { @grow(needed) }
  while @indexed < @starts.size {
    count = min(@starts.size - @indexed, 64)
    @index_next(List.filled_by(count, n => @slot_hash(@key(@indexed + n))))
  }
}

fn WriteBuffer.index_next(edit self, hashes: [SlotHash]) {
  for hash in hashes {
    at = @slot_for(@key(@indexed), hash)
    if @slots[at] == 0 {
      @occupy(at, (hash.bits & hash_mask) | u64(@indexed + 1))
      @key_count += 1
    } else {
      @slots[at] |= is_rewritten
      @rewrites.get_or_insert(first_write(@slots[at]), []).push(@indexed)
    }

    @indexed += 1
  }
}

fn WriteBuffer.grow(edit self, needed: Int) {
  size = 1 << u64(needed - 1).bit_width()
  @sieve = List.filled(size, u8(0))
  for slot in replace(edit @slots, List.filled(size, u64(0))) {
    if slot == 0 { continue }
    key = @key(first_write(slot))
    @occupy(@slot_for(key, @slot_hash(key)), slot)
  }
}

inline fn sieve_bit(key_hash: u64) -> u8 { u8(1) << Int(key_hash >> 61) }

fn WriteBuffer.occupy(edit self, at: Size, slot: u64) {
  @slots[at] = slot
  key_hash = filter.hash(@key(first_write(slot)))
  @sieve[@home(key_hash)] |= sieve_bit(key_hash)
}

// Lists the indexes of the filter hashes that are worth passing to `find`, and returns their count.
pub fn WriteBuffer.sift(self, hashes: [u64], edit candidates: [Size]) -> Size {
  require candidates.size == hashes.size
  claim result <= candidates.size and every later in 0..result {
    candidates[later] < hashes.size
      and every earlier in 0..later { candidates[earlier] < candidates[later] }
  }

  var count: Size = 0
  for index, key_hash in hashes {
    candidates[count] = index
    count += Int(@sieve[@home(key_hash)] & sieve_bit(key_hash) != 0)
  }

  count
}

// Returns the number of the key's last write, among the first `write_count`.
pub inline fn WriteBuffer.find(self, key: [u8], hash: SlotHash, write_count: Size) -> Size? {
  require write_count <= @indexed

  slot = @slots[@slot_for(key, hash)]
  if slot == 0 or first_write(slot) >= write_count { return none }
  if slot & is_rewritten == 0 { return first_write(slot) }
  later = @rewrites[first_write(slot)]
  count = later.partition_point(number => number < write_count)
  if count == 0 { first_write(slot) } else { later[count - 1] }
}

test "a key is found as it was after any number of writes" (keys: List<u8>) {
  var buffer = WriteBuffer.new()
  for _ in 0..2 {
    for key in keys {
      buffer.add(Entry { key: [key % 40], value: none })
      if key % 3 == 0 { buffer.index() }
    }

    buffer.index()
    var candidates = List<Size>.filled(keys.size, 0)
    expect buffer.sift(keys.map(key => filter.hash([key % 40])), edit candidates) == keys.size
    for count in 0..=keys.size {
      for key in 0..40 by 3 {
        expected = keys[..count].find_last_where(written => written % 40 == key)
        expect buffer.find([u8(key)], buffer.slot_hash([u8(key)]), count) == expected
      }
    }

    buffer.clear()
  }
}

test "a key isn't taken for another that has its hash" {
  var buffer = WriteBuffer.new()
  buffer.add(Entry { key: "held", value: none })
  buffer.index()
  expect buffer.find("held", buffer.slot_hash("held"), 1) == 0
  expect buffer.find("other", buffer.slot_hash("held"), 1) is none
}

type HashBit = Int where 0 <= it <= 64 - 6

test "keys that were picked for any bits of their filter hash are spread over the slots" (
  lowest: HashBit,
  prefix: List<u8>,
) {
  var buffer = WriteBuffer.new(), number = 0
  while buffer.starts.size < 200 {
    key = concat([prefix.first_items(40), "{number}"])
    if (filter.hash(key) >> lowest) % 64 == 0 { buffer.add(Entry { key, value: none }) }
    number += 1
  }

  // A search ends at the first empty slot. By chance, under one table in 10^9 has a longer stretch.
  buffer.index()
  stretches = buffer.slots.split_where(slot => slot == 0)
  expect stretches.all(stretch => stretch.size < 80)
}
