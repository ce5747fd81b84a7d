// Words what training found: the tables, and the information that's lost at each size.

import unicode
import ./coders { Sizes }
import ./evidence { Histogram, Wear }
import ./losses
import ./tables { Table }

pub const legend = """
  Loss is measured against the fine readings, in bits for each million cells, and as a share of what
  the guesses alone would lose. A cut page dropped some detail. The coder's allowance has a *.
  The last column is the bits lost by a decoder that takes the table's log odds as they stand.

  """

// A table to report on. It's fitted if it took the plain table's place.
pub data Entry { table: Table, is_fitted: Bool = false }

// `tallies` is the samples' histogram, and the tables all make the same guess.
pub fn describe_stage(
  wear: Wear,
  readings: [u8],
  tallies: Histogram,
  entries: [Entry],
  sizes: Sizes,
) -> Text {
  require entries.size > 0

  (boundary, low_bit) = (entries[0].table.guess_boundary(), entries[0].table.low_bit)
  (below, above) = (evidence.total(tallies[..boundary]), evidence.total(tallies[boundary..]))
  wrong = below.wrong(low_bit) + above.wrong(1 - low_bit)
  baseline = Baseline {
    cell_count: readings.size,
    fine: evidence.unknown_bits(tallies),
    guessed: evidence.unknown_bits([below, above]),
  }

  var text =
    "Wear {wear}: {baseline.cell_count.with_commas()} cells, {wrong.with_commas()} guessed wrong\n"
  for Entry { table, is_fitted } in entries {
    text += if table.top_confidence() == 1 { "\nOne bit" } else { "\nTwo bits" }
    text += " of confidence"
    if is_fitted { text += ", fitted to {sizes.allowance} bytes" }
    text += "\n{describe_table(table)}\n"
    text += describe_losses(readings, tallies, table, sizes, baseline)
  }

  text
}

// Lists each band's readings, what's sent for them, and the odds that the guess is right.
fn describe_table(table: Table) -> Text {
  var rows: List<List<Text>> = [["readings", "guess", "confidence", "log odds"]]
  for (first, end) in table.band_ranges() {
    (guess, confidence) = (table.guess(u8(first)), table.confidence(u8(first)))
    log_odds = table.log_odds(guess, confidence)
    rows.push(["{first}-{end - 1}", "{guess}", "{confidence}", log_odds.to_fixed(2)])
  }

  indented_table(rows)
}

// The bits that stay unknown if the controller is sent the fine readings, or only the guesses.
data Baseline { cell_count: Size, fine: F64, guessed: F64 }

fn describe_losses(
  readings: [u8],
  tallies: Histogram,
  table: Table,
  sizes: Sizes,
  baseline: Baseline,
) -> Text {
  var rows: List<List<Text>> = [["allowance", "bits lost", "share", "pages cut", "at table's odds"]]
  for allowance in allowances_to_try(sizes) {
    delivery = losses.deliver(readings, table, sizes.page_bytes, allowance)
    lost = delivery.unknown_bits(table, tallies) - baseline.fine
    lost_at_odds = delivery.bits_at_odds(table, tallies) - baseline.fine
    most = baseline.guessed - baseline.fine
    label = match allowance {
      some(bytes) => if bytes == sizes.allowance { "* {bytes}" } else { "{bytes}" }
      none => "no limit"
    }

    rows.push([
      label,
      one_place(losses.figure(lost, baseline.cell_count)),
      // If the guesses lose nothing but rounding error, there's nothing to take a share of.
      if most > 1e-9 * baseline.guessed { "{one_place(100.0 * lost / most)}%" } else { "-" },
      "{delivery.cut_count}/{delivery.page_count}",
      one_place(losses.figure(lost_at_odds, baseline.cell_count)),
    ])
  }

  indented_table(rows)
}

// Returns, in order, room for only the guesses, for 1/64 to 1/2 as much again, and then no limit.
// The coder's own allowance is among them.
fn allowances_to_try(sizes: Sizes) -> List<Size?> {
  var allowances: List<Size> = [sizes.page_bytes]
  for shift in 1..=6 {
    allowances.push_unique(sizes.page_bytes + (sizes.page_bytes >> shift))
  }

  allowances.push_unique(sizes.allowance)
  var limits = List<Size?>()
  for bytes in allowances.sorted() { limits.push(bytes) }
  limits.push(none)
  limits
}

// Adding zero turns the -0.0 that a rounding error can leave into 0.0.
fn one_place(number: F64) -> Text { (number.round_to(1) + 0.0).to_fixed(1) }

fn indented_table(rows: [List<Text>]) -> Text {
  text = unicode.format_table(rows, rows[0].map(_ => unicode.Align.right))
  text.lines().map(line => "  {line}\n").join("")
}
