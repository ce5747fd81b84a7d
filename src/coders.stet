// A page coder is all that both ends of the transfer need: the sizes, and a table for each stage.

import json { Json }
import ./evidence { Wear }
import ./pages
import ./tables { Confidence, Table }

pub type PageBytes = Int where 1 <= it <= pages.max_cells / 8

// `page_bytes` is the data in a page, and `allowance` is the size of a packed page in bytes.
pub data Sizes { page_bytes: PageBytes, allowance: Size }
  where page_bytes <= allowance, "the allowance is too small for a page's best-guess bits",
    allowance <= 8 * page_bytes, "the allowance is larger than a page's fine readings"

pub fn Sizes.cell_count(self) -> Size { 8 * @page_bytes }

pub data Stage { wear: Wear, table: Table }

pub data Coder { sizes: Sizes, stages: List<Stage> }
  where stages.size > 0, "a coder needs a stage",
    every i in 1..stages.size { stages[i - 1].wear < stages[i].wear },
    "the stages have to be in order of wear, with no repeats",
    every stage in stages {
      stage.table.top_confidence() == stages[0].table.top_confidence()
    }, "all of the tables have to be the same size"

pub Coder is Json { is_saved = true }

pub fn Coder.top_confidence(self) -> Confidence { @stages[0].table.top_confidence() }

pub fn Coder.table_for(self, wear: Wear) -> Table? {
  claim (result is none) == @stages.all(stage => stage.wear != wear)
  claim if result is some(table) {
    @stages.any(stage => stage.wear == wear and stage.table == table)
  }

  // A page doesn't record its stage, so `unpack` has to expect the same layers from every table.
  claim if result is some(table) { table.top_confidence() == @top_confidence() }

  @stages.first_where(stage => stage.wear == wear)?.table
}
