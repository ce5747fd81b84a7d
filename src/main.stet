// The flashconf command. It exits with 1 if what's in a file is wrong, and with 2 for a wrong
// command line or a file that can't be read or written.

import cli
import io
import json
import ./coders { Coder, PageBytes, Sizes, Stage }
import ./evidence { Samples, Wear }
import ./reports
import ./sample_files
import ./simulation
import ./tables { ConfidenceBits, Table }
import ./training { Untrainable }

// Squeezes fine flash readings into a best-guess bit and a bit or two of confidence.
type Command =
  | simulate(folder: cli.File, Simulate)  // make samples from a simple model of worn cells
  // choose boundaries for a folder of samples, and report the loss
  | train(folder: cli.File, Train)

data Simulate {
  wear: List<Wear>,                // a stage to make (default: 1000, 3000, 6000 and 10000)
  bytes: SampleBytes = 1_048_576,  // data to write at each stage, at eight cells to a byte
  seed: u32 = 1,                   // the same seed makes the same samples
}

type SampleBytes = u32 where it > 0

data Train {
  out: cli.File?,  // where to save the page coder
  confidence_bits: ConfidenceBits = 2,  // the coder's bits of confidence, 1 or 2
  page_bytes: PageBytes = 4096,  // the data in a page, at eight cells to a byte
  allowance: Size?,  // a packed page's size, guesses included (default: a quarter over the page's)
}
  where allowance is not some(bytes) or page_bytes <= bytes <= 8 * page_bytes,
    "--allowance has to be from 1 to 8 times --page-bytes"

Command is cli.Cli
Train is cli.Cli { out as "-o --out CODER", allowance as "--allowance BYTES" }
Simulate is cli.Cli { wear as "--wear CYCLES" }

type Refusal = untrainable(Wear, Untrainable) | output_is_input

Refusal is Shown {
  fn text(self) -> LogLine {
    match self {
      :untrainable(wear, reason) => "at wear {wear}, {reason.message}"
      :output_is_input => "--out is one of the inputs"
    }
  }
}

const default_stages: List<Wear> = [1000, 3000, 6000, 10_000]

fn run_simulate(folder: Path, options: Simulate) {
  stages = Set.of(if options.wear.is_empty() { default_stages } else { options.wear })
  for wear in stages {
    for path in sample_files.paths(folder, wear) {
      if io.exists(path) { fail io.error(path, :exists) }
    }
  }

  io.make_folders(folder)
  for wear in stages {
    (readings, written) = simulation.simulate(wear, options.bytes, options.seed)
    sample_files.save(folder, wear, Samples { readings, written })
  }
}

fn refuse_to_overwrite(out: Path?, inputs: [Path]) {
  path = out else return
  for input in inputs {
    if io.is_same_file(path, input) { fail Refusal.output_is_input }
  }
}

fn run_train(folder: Path, out: Path?, options: Train) {
  page_bytes = options.page_bytes
  sizes = Sizes {
    page_bytes,
    allowance: options.allowance else (page_bytes + page_bytes.ceil_div(4)),
  }

  wears = sample_files.list_stages(folder)
  for wear in wears { refuse_to_overwrite(out, sample_files.paths(folder, wear)) }

  var stages = List<Stage>(), sections: List<Text> = [reports.legend]
  for wear in wears {
    (readings, written) = sample_files.load(folder, wear)
    samples = Samples { readings, written }
    tallies = evidence.histogram(samples)

    // The report compares both sizes of table, but only the coder's own has to be possible.
    var compared = List<Table>()
    for bits in 1..=2 {
      is_chosen = bits == options.confidence_bits
      table = training.train(tallies, bits) catch reason {
        if is_chosen { fail Refusal.untrainable(wear, reason) }
        continue
      }

      if is_chosen { stages.push(Stage { wear, table }) }
      compared.push(table)
    }

    sections.push(reports.describe_stage(wear, samples, tallies, compared, sizes))
  }

  if out is some(path) {
    io.save_or_print(path, add => add("{json.encode(Coder { sizes, stages })}\n"))
  }

  io.with_stdout(add => add(sections.join("\n")))
}

fn run(command: Command) {
  match command {
    :simulate(folder, options) => run_simulate(folder.path(), options)
    :train(folder, options) => run_train(folder.path(), options.out?.path(), options)
  }
}

fn main() -> u8 {
  command = cli.read<Command>("flashconf") catch e { return cli.report(e) }
  run(command) catch e {
    exit_code: u8 = if e is io.Error(_) | Refusal(:output_is_input) { 2 } else { 1 }
    return io.report(exit_code, "flashconf: {e}")
  }

  0
}
