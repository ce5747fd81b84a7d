// The flashconf command. It exits with 1 if what's in a file is wrong, and with 2 for a wrong
// command line or a file that can't be read or written.

import cli
import io
import json
import ./coders { Coder, PageBytes, Sizes }
import ./evidence { Wear }
import ./odds { Lookup }
import ./outputs { Route }
import ./reports
import ./sample_files
import ./simulation
import ./stages
import ./tables { ConfidenceBits, Table }
import ./training { Untrainable }
import ./transfer
import ./trials { Trial }

// Squeezes fine flash readings into a best-guess bit and a bit or two of confidence.
type Command =
  | simulate(folder: cli.File, Simulate)      // make samples from a simple model of worn cells
  | train(folder: cli.File, Train)            // choose boundaries for samples, and report the loss
  | check(coder: cli.File, folder: cli.File)  // report a saved coder's loss on other samples
  | pack(Pack)                                // pack pages of fine readings
  | unpack(Unpack)                            // turn packed pages into a byte for each cell

data Simulate {
  wear: List<Wear>,                // a stage to make (default: 1000, 3000, 6000 and 10000)
  bytes: SampleBytes = 1_048_576,  // data to write at each stage, at eight cells to a byte
  seed: u32 = 1,                   // the same seed makes the same samples
}

type SampleBytes = u32 where it > 0

data Train {
  out: cli.File?,  // where to save the page coder
  confidence_bits: ConfidenceBits = 2,  // the coder's bits of confidence
  page_bytes: PageBytes = 4096,  // the data in a page, at eight cells to a byte
  allowance: Size?,  // a packed page's size, guesses included (default: a quarter over the page's)
  fit: Bool,  // if pages are cut, move the boundaries to lose less at the allowance
}
  where allowance is not some(bytes) or page_bytes <= bytes <= 8 * page_bytes,
    "--allowance has to be from 1 to 8 times --page-bytes"

fn Train.sizes(self) -> Sizes {
  Sizes {
    page_bytes: @page_bytes,
    allowance: @allowance else (@page_bytes + @page_bytes.ceil_div(4)),
  }
}

data Pack {
  coder: cli.File,
  file: cli.FileOrDash?,
  wear: Wear,      // the stage whose table to use
  out: cli.File?,  // where to write (default: standard output)
}

data Unpack {
  coder: cli.File,
  file: cli.FileOrDash?,
  wear: Wear?,            // the stage whose log odds to use, with --odds-step
  odds_step: odds.Step?,  // write signed log odds, in steps of this many hundredths
  out: cli.File?,         // where to write (default: standard output)
} where (wear is none) == (odds_step is none), "--wear and --odds-step have to be given together"

Command is cli.Cli

Pack is cli.Cli {
  coder as "CODER", file as "READINGS", wear as "--wear CYCLES", out as "-o --out"
}

Unpack is cli.Cli {
  coder as "CODER", file as "PACKED", wear as "--wear CYCLES", out as "-o --out"
}

Train is cli.Cli { out as "-o --out CODER", allowance as "--allowance BYTES" }
Simulate is cli.Cli { wear as "--wear CYCLES" }

type Refusal =
  | untrainable(Wear, Untrainable)
  | bad_coder(json.Error)
  | no_such_stage(Wear, known: List<Wear>)
  | no_cells(Wear)

Refusal is Shown {
  fn text(self) -> LogLine {
    match self {
      :untrainable(wear, reason) => "at wear {wear}, {reason.message}"
      :bad_coder(reason) => "the coder isn't valid: {reason}"
      :no_such_stage(wear, known) => "the coder has no table for wear {wear}, only for {known}"
      :no_cells(wear) => "at wear {wear}, the samples have no cells"
    }
  }
}

const default_stages: List<Wear> = [1000, 3000, 6000, 10_000]

fn run_simulate(folder: Path, options: Simulate) {
  wears = Set.of(if options.wear.is_empty() { default_stages } else { options.wear })
  for wear in wears {
    for path in sample_files.paths(folder, wear) {
      if io.exists(path) { fail io.error(path, :exists) }
    }
  }

  io.make_folders(folder)
  for wear in wears {
    sample_files.save(folder, wear, simulation.simulate(wear, options.bytes, options.seed))
  }
}

fn run_train(folder: Path, options: Train) {
  (out, sizes) = (options.out?.path(), options.sizes())
  wears = sample_files.list_stages(folder)
  for wear in wears {
    outputs.protect_inputs(out, sample_files.paths(folder, wear))
  }

  trained = wears.map(wear => {
    trial = Trial(sample_files.load(folder, wear), sizes)
    stages.train(wear, trial, options.confidence_bits, options.fit) catch reason {
      fail Refusal.untrainable(wear, reason)
    }
  })

  // The warnings come first, since a closed pipe can end the run after the coder has been saved.
  for result in trained { print_warnings(result) }
  if out is some(path) {
    save_coder(path, Coder { sizes, stages: trained.map(result => result.stage) })
  }

  print_report(trained.map(result => result.section))
}

fn print_warnings(trained: stages.Trained) {
  for warning in trained.warnings {
    Log.line("flashconf: at wear {trained.stage.wear}, {warning.message}")
  }
}

// Takes a section for each stage.
fn print_report(sections: [Text]) {
  io.with_stdout(add => add("{reports.legend}\n{sections.join("\n")}"))
}

fn save_coder(path: Path, coder: Coder) {
  io.save_or_print(path, add => add("{json.encode(coder)}\n"))
}

fn read_coder(path: Path) -> Coder {
  contents = io.read(path)
  json.decode<Coder>(contents) catch reason { fail Refusal.bad_coder(reason) }
}

fn saved_table(coder: Coder, wear: Wear) -> Table {
  coder.table_for(wear) else fail Refusal.no_such_stage(wear, coder.stages.map(stage => stage.wear))
}

fn run_check(coder_path: Path, folder: Path) {
  // It only reads files, and it trains nothing.
  claim never uses files except [files.read]
  claim training.train never called and training.table_with never called

  coder = read_coder(coder_path)
  sections = sample_files.list_stages(folder).map(wear => {
    table = saved_table(coder, wear)
    trial = Trial(sample_files.load(folder, wear), coder.sizes)
    if trial.cell_count() == 0 { fail Refusal.no_cells(wear) }
    reports.describe_stage(wear, trial, [reports.measure(table, trial)])
  })

  print_report(sections)
}

fn run_pack(options: Pack) {
  route = Route.checked(options.coder.path(), options.file?.path(), options.out?.path())
  coder = read_coder(options.coder.path())
  table = saved_table(coder, options.wear)

  var input = route.open_source(), summary = transfer.Summary {}
  route.write(add => summary = transfer.pack(edit input, table, coder.sizes, add))
  if summary.cut_count > 0 {
    Log.line("flashconf: {summary.cut_count} of {summary.page_count} pages dropped some detail")
  }
}

fn run_unpack(options: Unpack) {
  route = Route.checked(options.coder.path(), options.file?.path(), options.out?.path())
  coder = read_coder(options.coder.path())
  lookup = if options.wear is some(wear) and options.odds_step is some(step) {
    Lookup(saved_table(coder, wear), step)
  } else {
    none
  }

  var input = route.open_source()
  route.write(add => transfer.unpack(edit input, coder.top_confidence(), coder.sizes, lookup, add))
}

fn run(command: Command) {
  match command {
    :simulate(folder, options) => run_simulate(folder.path(), options)
    :train(folder, options) => run_train(folder.path(), options)
    :check(coder, folder) => run_check(coder.path(), folder.path())
    :pack(options) => run_pack(options)
    :unpack(options) => run_unpack(options)
  }
}

fn main() -> u8 {
  command = cli.read<Command>("flashconf") catch e { return cli.report(e) }
  run(command) catch e {
    is_usage_or_file_error = e is io.Error(_) | outputs.Refusal(_) | Refusal(:no_such_stage(_, _))
    return io.report(if is_usage_or_file_error { 2 } else { 1 }, "flashconf: {e}")
  }

  0
}
