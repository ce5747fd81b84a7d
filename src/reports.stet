// Words what training found.

import unicode
import ./tables { Table }

// Lists each band's readings, what's sent for them, and the odds that the guess is right.
pub fn describe_table(table: Table) -> Text {
  var rows: List<List<Text>> = [["readings", "guess", "confidence", "log odds"]], first = 0
  for end in table.boundaries.map(boundary => Int(boundary)) + [256] {
    (guess, confidence) = (table.guess(u8(first)), table.confidence(u8(first)))
    log_odds = F64(table.certainty(guess, confidence)) / 100.0
    rows.push(["{first}-{end - 1}", "{guess}", "{confidence}", log_odds.to_fixed(2)])
    first = end
  }

  indented_table(rows)
}

fn indented_table(rows: [List<Text>]) -> Text {
  text = unicode.format_table(rows, rows[0].map(_ => unicode.Align.right))
  text.lines().map(line => "  {line}\n").join("")
}
