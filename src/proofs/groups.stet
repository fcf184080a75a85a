// How a group's spans stand for its blocks.

part of groups

spec fn Span.block_count(self) -> Int { @size.ceil_div(block_size) }

spec fn Span.blocks(self, folder: Size) -> [Block] {
  require @at + @size <= 1 << 56

  range_list(0, @block_count()).map(i => {
    Block {
      folder,
      file: @file,
      at: @at + i * block_size,
      size: min(@size - i * block_size, block_size),
    }
  })
}

spec fn Span.is_in(self, blocks: [Block]) -> Bool {
  @first_block + @block_count() <= blocks.size
    and every number in @first_block..@first_block + @block_count() {
      skipped = (number - @first_block) * block_size
      blocks[number].file == @file
        and blocks[number].at == @at + skipped
        and blocks[number].size == min(@size - skipped, block_size)
    }
}

// Whether the spans take the numbers below `count` in turn, with no gap.
spec fn are_numbered(spans: [Span], count: Int) -> Bool {
  if spans.size == 0 { return count == 0 }
  spans[0].first_block == 0 and every i, span in spans {
    span.first_block + span.block_count()
      == if i + 1 < spans.size { spans[i + 1].first_block } else { count }
  }
}

spec fn Block.is_cut_from(self, file: Int, at: Int, size: Int) -> Bool {
  @file == file
    and @at >= at
    and (@at - at) % block_size == 0
    and @size == min(at + size - @at, block_size)
}

// A span's first `count` blocks cover its first bytes, with no gap and no overlap.
proof fn span_is_cut_whole(span: Span, folder: Size, count: Int) {
  spec blocks = span.blocks(folder)[..count]
  spec size = min(count * block_size, span.size)

  require span.at + span.size <= 1 << 56, 0 <= count <= span.block_count()

  claim size_of(blocks) == size
  claim every block: Block {
    blocks.count_of(block)
      == Int(block.folder == folder and block.is_cut_from(span.file, span.at, size))
  }

  if count > 0 { span_is_cut_whole(span, folder, count - 1) }
}

pub proof fn nothing_is_left(groups: [Group]) {
  require every group in groups { group.undrawn().is_empty() }
  claim every block: Block { undrawn_copies(groups, block) == 0 }
  claim every folder: Int { undrawn_size_in(groups, folder) == 0 }
}
