// Reads the footers that earlier releases wrote, as today's. Each format is named by the number in
// its trailer, here and in samples/, which has a store of each.
part of run

fn decode_old_ending(format: u8, encoded: [u8]) -> Ending? {
  match format {
    0 => Ending {
      footer: (try bytes.try_decode<Format0Footer>(encoded)).to_format_1().to_current(),
      isolates_huge: false,  // An entry with a huge key could share its block.
    }
    1 => Ending { footer: (try bytes.try_decode<Format1Footer>(encoded)).to_current() }
    else => none
  }
}

// The whole file is one section.
data Format1Footer is Bytes {
  id: Size,
  key_count: Size,
  last_key: List<u8>,
  groups: List<u8>,
  slices: List<StoredSlice>,
} where slices.size == slices_per_filter

fn Format1Footer.to_current(take self) -> Footer {
  Format1Footer { id, key_count, last_key, groups, slices } = take self
  index = BlockIndex.of(groups)
  whole = Section { first_key: copy index.first_fence(), key_count }
  filters: List<StoredFilter> = [StoredFilter { slices }]
  Footer { id, last_key, groups: index.into_groups(), sections: [whole], filters }
}

data Format0Block { last_key: List<u8>, extent: Extent }

// The whole file is one section here too, and its blocks end at 4,096 bytes.
data Format0Footer is Bytes {
  id: Size,
  key_count: Size,
  first_key: List<u8>,
  blocks: List<Format0Block>,
  slices: List<StoredSlice>,
} where slices.size == slices_per_filter

fn Format0Footer.to_format_1(self) -> Format1Footer {
  var index = IndexBuilder.new(), fence = copy @first_key
  for block in @blocks {
    // Only a large value, which has its block to itself, can make a block this large.
    is_one_entry = block.extent.size > block.last_key.size + 3 * 4096
    index.add(if is_one_entry { block.last_key } else { fence }, block.extent)
    fence = key_after(block.last_key)
  }

  last_key = copy @blocks.last()?.last_key else []
  Format1Footer {
    id: @id,
    key_count: @key_count,
    last_key,
    groups: index.finish(),
    slices: @slices,
  }
}
