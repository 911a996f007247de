// Why a builder's bytes list the blocks that were added to it.
part of block_index

spec fn with_open(bytes: [u8], closed: [Group], body: [u8], open: [Listed]) -> [Group] {
  if open.is_empty() { closed } else { closed + [Group { start: bytes.size, body, blocks: open }] }
}

spec fn is_building(
  bytes: [u8],
  closed: [Group],
  body: [u8],
  open: [Listed],
  last_fence: [u8],
  last_end: Int,
) -> Bool {
  lists(bytes, closed)
    and lists_blocks(body, open)
    and (every group in closed {
      every block in group.blocks {
        if open.first() is some(first) {
          block.fence < first.fence
        } else {
          block.fence <= last_fence
        }
      }
    })
    and if open.last() is some(last) {
      last.fence == last_fence and last.extent.offset + last.extent.size == last_end
    }
}

spec fn is_added(before: [Group], after: [Group], fence: [u8], extent: Extent) -> Bool {
  has_block(after, fence, extent)
    and (every group in before {
      every block in group.blocks { has_block(after, block.fence, block.extent) }
    })
    and every group in after {
      every block in group.blocks {
        (block.fence == fence and block.extent == extent)
          or has_block(before, block.fence, block.extent)
      }
    }
}

proof fn closing_keeps_blocks(
  bytes: [u8],
  closed: [Group],
  body: [u8],
  open: [Listed],
  last_fence: [u8],
  last_end: Int,
) {
  require is_building(bytes, closed, body, open, last_fence, last_end)
  claim body.is_empty() == open.is_empty()
  claim open.is_empty()
    or is_building(
      bytes + sized(body),
      with_open(bytes, closed, body, open),
      [],
      [],
      last_fence,
      last_end,
    )
}

proof fn adding_lists_block(
  bytes: [u8],
  closed: [Group],
  body: [u8],
  open: [Listed],
  last_fence: [u8],
  last_end: Int,
  fence: [u8],
  extent: Extent,
) {
  require is_building(bytes, closed, body, open, last_fence, last_end)
  require fence.size <= 1 << 56
  require (open.is_empty() and closed.is_empty())
    or (last_fence < fence and extent.offset == last_end)

  spec longer = body + listing_of(open.last(), fence, extent)
  spec blocks = open + [Listed { fence, extent, end: longer.size }]
  claim is_building(bytes, closed, longer, blocks, fence, extent.offset + extent.size)
  claim is_added(
    with_open(bytes, closed, body, open),
    with_open(bytes, closed, longer, blocks),
    fence,
    extent,
  )

  prove lists_blocks(longer, blocks)
}
