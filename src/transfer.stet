// Runs a coder over a stream of pages, holding only a few of them at a time.

import io
import ./coders { Sizes }
import ./odds { Lookup }
import ./pages { Packer }
import ./tables { Confidence, Table }

// Pages are numbered from 1.
pub type BadPage = short(page: Int, size: Int, expected: Int) | damaged(page: Int, pages.Damaged)

pub BadPage is Shown {
  fn text(self) -> LogLine {
    match self {
      :short(page, size, expected) => "page {page} has only {size} of its {expected} bytes"
      :damaged(page, damage) => "page {page} is damaged: {damage.message}"
    }
  }
}

// Whether the page after a finished one is at hand, or there may be a wait for input first.
pub type NextPage = ready | may_wait

// Takes each page as it's finished.
pub type AddPage = fn([u8], NextPage) fails io.Error

pub data Summary { page_count: Size = 0, cut_count: Size = 0 }

pub fn pack(edit input: io.Reader, table: Table, sizes: Sizes, add: AddPage) -> Summary {
  var summary = Summary {}, packer = Packer(), packed = List.filled(sizes.allowance, u8(0))
  while has_page(edit input, sizes.cell_count(), summary.page_count + 1) {
    is_whole = packer.pack(table, input.buffered()[..sizes.cell_count()], edit packed)
    input.skip(sizes.cell_count())
    add(packed, next_page(input, sizes.cell_count()))
    summary.page_count += 1
    summary.cut_count += Int(not is_whole)
  }

  summary
}

// With a lookup, each cell is written as its log odds.
pub fn unpack(edit input: io.Reader, top: Confidence, sizes: Sizes, lookup: Lookup?, add: AddPage) {
  var page = 1, cells = List.filled(sizes.cell_count(), u8(0))
  while has_page(edit input, sizes.allowance, page) {
    pages.unpack(input.buffered()[..sizes.allowance], top, edit cells) catch damage {
      fail BadPage.damaged(page, damage)
    }

    if lookup is some(to_odds) { to_odds.apply(edit cells) }
    input.skip(sizes.allowance)
    add(cells, next_page(input, sizes.allowance))
    page += 1
  }
}

// Only a regular file has a size, and it never waits.
fn next_page(input: io.Reader, page_size: Size) -> NextPage {
  if input.buffered().size < page_size and input.size() is none { :may_wait } else { :ready }
}

// Buffers the next page, or returns false if the input ends just before it.
fn has_page(edit input: io.Reader, page_size: Size, page: Int) -> Bool {
  size = input.fill(page_size)
  if 0 < size < page_size { fail BadPage.short(page, size, page_size) }
  size > 0
}
