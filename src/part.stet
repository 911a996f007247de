// A stretch of a new run, in memory. A run's parts are made on several cores at once.
import ./checked
import ./entry { Place, Span }

// A block ends with the entry that brings it to this size. Smaller blocks are quicker to read, and
// need a larger index.
pub const block_size = 1024

// An entry is *large* from this size. It gets a block to itself, so that lookups of other keys
// needn't read it.
pub const large_entry_size = 4096

// A block or a value is *huge* from about this size, which is too much for every core to hold or to
// read for nothing. Searches take those one at a time, and a merge reads each just once.
pub const huge_size = 256 << 10

// A block of several entries is smaller than this sum, so a huge block is always one large entry.
expect block_size + large_entry_size <= huge_size

// A part is about this large, so that it stays in a core's cache.
pub const part_size = 256 << 10

const usual_entry_size = 160

pub data Block { entries: Span, first_key: Span, last_key: Span, checksum: u32 }

pub fn Block.is_large(self) -> Bool {
  @first_key.start == @last_key.start and @entries.size() >= large_entry_size
}

// The blocks' spans are in `entries`. `sources` says where each entry was copied from.
pub data Part {
  entries: List<u8>,
  blocks: List<Block>,
  key_count: Size,
  sources: ProofOnly<List<Place>>,
  merged_size: Size = 0,  // of the entries that were read to make it, if it's a merge's
}

pub spec fn Part.is_copied_from(self, source: [u8]) -> Bool {
  @entries == entry.copied(source, @sources) and @key_count == @sources.size
}

pub inline fn Part.place_at(self, start: Size) -> Place {
  entry.place_at(@entries, start) else panic("a part holds whole entries")
}

// The open block starts at `block_start`, and its last entry at `last_start`.
pub type PartBuilder {
  entries: List<u8> = [],
  blocks: List<Block> = [],
  key_count: Size = 0,
  block_start: Size = 0,
  last_start: Size = 0,
  pub readonly sources: ProofOnly<List<Place>> = proof_only([]),
}

pub spec fn PartBuilder.is_copied_from(self, source: [u8]) -> Bool {
  @entries == entry.copied(source, @sources) and @key_count == @sources.size
}

pub fn PartBuilder.new(expected_size: Size) -> PartBuilder {
  claim result.sources.is_empty() and result.entries.is_empty() and result.key_count == 0

  var builder = PartBuilder {}
  builder.entries.reserve_exact(expected_size + usual_entry_size)
  builder
}

// Copies an entry from `source`. Its key has to be above the last one's.
pub inline fn PartBuilder.add(edit self, source: [u8], place: Place) {
  claim @sources == old @sources + [place]
  claim if place.start <= place.end and (old self).is_copied_from(source) {
    @is_copied_from(source)
  }

  if place.end - place.start >= large_entry_size { @end_block() }
  @last_start = @entries.size
  @key_count += 1
  @sources = proof_only(@sources + [place])
  Span { start: place.start, end: place.end }.append_to(edit @entries, source, usual_entry_size)
  if @entries.size - @block_start >= block_size { @end_block() }
}

fn PartBuilder.key_at(self, start: Size) -> Span {
  entry.place_at(@entries, start)?.key else panic("a part holds whole entries")
}

fn PartBuilder.end_block(edit self) {
  if @block_start == @entries.size { return }
  @blocks.push(Block {
    entries: Span { start: @block_start, end: @entries.size },
    first_key: @key_at(@block_start),
    last_key: @key_at(@last_start),
    checksum: checked.checksum(@entries[@block_start..]),
  })

  @block_start = @entries.size
}

pub fn PartBuilder.finish(take self) -> Part {
  @end_block()
  Part { entries: take @entries, blocks: take @blocks, key_count: @key_count, sources: @sources }
}
