// Trains one stage of wear: chooses a table of each size, measures it, and picks the warnings.

import ./coders { Stage }
import ./evidence { Wear }
import ./fitting
import ./reports { Entry }
import ./tables { ConfidenceBits }
import ./training { Untrainable }
import ./trials { Trial }

pub table Warning    | message: Literal {
  out_of_order       | "a higher confidence is wrong more often than a lower one"
  worse_than_guesses | "the table's odds lose more than the guesses alone; try --fit or a larger --allowance"
}

// What a stage adds to the coder, to standard error and to the report.
pub data Trained { stage: Stage, warnings: List<Warning>, section: Text }

pub fn train(wear: Wear, trial: Trial, bits: ConfidenceBits, should_fit: Bool) -> Trained
    fails Untrainable {
  own = choose_table(trial, bits, should_fit)

  // The report compares both sizes of table, but only the coder's own has to be possible.
  other: Entry? = choose_table(trial, if bits == 1 { 2 } else { 1 }, should_fit) catch _ { none }
  var compared: List<Entry> = [own]
  if other is some(entry) { compared.push(entry) }
  compared.sort_by(entry => entry.table.top_confidence())

  Trained {
    stage: Stage { wear, table: own.table },
    warnings: warnings_about(own, trial, should_fit),
    section: reports.describe_stage(wear, trial, compared),
  }
}

fn choose_table(trial: Trial, bits: ConfidenceBits, should_fit: Bool) -> Entry fails Untrainable {
  plain = training.train(trial.tallies, bits)
  fitted = if should_fit { fitting.fit(plain, trial) } else { none }
  reports.measure(fitted else plain, trial, is_fitted: fitted is not none)
}

fn warnings_about(entry: Entry, trial: Trial, should_fit: Bool) -> List<Warning> {
  var warnings = List<Warning>()
  if not training.is_in_order(entry.table, trial.tallies) { warnings.push(:out_of_order) }
  if not should_fit and reports.is_worse_than_guesses(entry.rows, trial.sizes.allowance) {
    warnings.push(:worse_than_guesses)
  }

  warnings
}
