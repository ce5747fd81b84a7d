// Words what training found: the tables, and the information that's lost at each size.

import unicode
import ./coders { Sizes }
import ./evidence { Guess, Wear }
import ./tables { Table }
import ./trials { Trial }

pub const legend = """
  Loss is measured against the fine readings, in bits for each million cells, and as a share of what
  the guesses alone would lose. A cut page dropped some detail. The coder's allowance has a *.
  The last column is the bits lost by a decoder that takes the table's log odds as they stand.

  """

// What a table loses at one allowance. Both losses are rounded, as they're printed.
pub data Row {
  allowance: Size?,
  lost: F64,
  percent: F64?,  // of what the guesses alone lose
  cut_count: Size,
  page_count: Size,
  lost_at_odds: F64,
}

// A table to report on, with its rows. It's fitted if it took the plain table's place.
pub data Entry { table: Table, rows: List<Row>, is_fitted: Bool }

// Gives the table a row for each allowance that the report shows.
pub fn measure(table: Table, trial: Trial, is_fitted: Bool = false) -> Entry {
  // These bits stay unknown if the controller is sent only the guesses.
  guessed = evidence.unknown_bits(Guess.of(table).sides(trial.tallies))
  most = guessed - trial.fine_bits
  rows = allowances_to_try(trial.sizes).map(allowance => {
    delivery = trial.deliver_at(table, allowance)
    unknown = delivery.unknown_bits(table, trial.tallies)
    Row {
      allowance,
      lost: trial.loss_of(unknown),
      // If the guesses lose nothing but rounding error, there's nothing to take a share of.
      percent: if most > 1e-9 * guessed {
        100.0 * (unknown - trial.fine_bits) / most
      } else {
        none
      },
      cut_count: delivery.cut_count,
      page_count: delivery.page_count,
      lost_at_odds: trial.loss_at_odds(table, delivery),
    }
  })

  Entry { table, rows, is_fitted }
}

// Whether pages are cut at this allowance, and a decoder at the table's odds then loses more than
// the guesses alone do, which are all that the first row has room for.
pub fn is_worse_than_guesses(rows: [Row], allowance: Size) -> Bool {
  rows.any(
    row => row.allowance == allowance and row.cut_count > 0 and row.lost_at_odds > rows[0].lost
  )
}

// The tables all make the same guess.
pub fn describe_stage(wear: Wear, trial: Trial, entries: [Entry]) -> Text {
  require entries.size > 0

  (cells, wrong) = (trial.cell_count(), Guess.of(entries[0].table).wrong(trial.tallies))

  var text = "Wear {wear}: {cells.with_commas()} cells, {wrong.with_commas()} guessed wrong\n"
  for Entry { table, rows, is_fitted } in entries {
    text += if table.top_confidence() == 1 { "\nOne bit" } else { "\nTwo bits" }
    text += " of confidence"
    if is_fitted { text += ", fitted to {trial.sizes.allowance} bytes" }
    text += "\n{describe_table(table)}\n"
    text += describe_losses(rows, trial.sizes)
  }

  text
}

// Lists each band's readings, what's sent for them, and the odds that the guess is right.
fn describe_table(table: Table) -> Text {
  var rows: List<List<Text>> = [["readings", "guess", "confidence", "log odds"]]
  for (first, end) in table.band_ranges() {
    (guess, confidence) = (table.guess(u8(first)), table.confidence(u8(first)))
    log_odds = table.log_odds(guess, confidence)
    rows.push(["{first}-{end - 1}", "{guess}", "{confidence}", log_odds.to_fixed(2)])
  }

  indented_table(rows)
}

fn describe_losses(rows: [Row], sizes: Sizes) -> Text {
  var lines: List<List<Text>> = [
    ["allowance", "bits lost", "share", "pages cut", "at table's odds"],
  ]
  for row in rows {
    label = match row.allowance {
      some(bytes) => if bytes == sizes.allowance { "* {bytes}" } else { "{bytes}" }
      none => "no limit"
    }

    lines.push([
      label,
      one_place(row.lost),
      if row.percent is some(percent) { "{one_place(percent)}%" } else { "-" },
      "{row.cut_count}/{row.page_count}",
      one_place(row.lost_at_odds),
    ])
  }

  indented_table(lines)
}

// Returns, in order, room for only the guesses, for 1/64 to 1/2 as much again, and then no limit.
// The coder's own allowance is among them.
fn allowances_to_try(sizes: Sizes) -> List<Size?> {
  var allowances: List<Size> = [sizes.page_bytes]
  for shift in 1..=6 {
    allowances.push_unique(sizes.page_bytes + (sizes.page_bytes >> shift))
  }

  allowances.push_unique(sizes.allowance)
  var limits = List<Size?>()
  for bytes in allowances.sorted() { limits.push(bytes) }
  limits.push(none)
  limits
}

// Adding zero turns the -0.0 that a rounding error can leave into 0.0.
fn one_place(number: F64) -> Text { (number.round_to(1) + 0.0).to_fixed(1) }

fn indented_table(rows: [List<Text>]) -> Text {
  text = unicode.format_table(rows, rows[0].map(_ => unicode.Align.right))
  text.lines().map(line => "  {line}\n").join("")
}
