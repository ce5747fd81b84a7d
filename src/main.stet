// The flashconf command. It exits with 1 if what's in a file is wrong, and with 2 for a wrong
// command line or a file that can't be read or written.

import cli
import io
import ./evidence { Samples, Wear }
import ./sample_files
import ./simulation

// Squeezes fine flash readings into a best-guess bit and a bit or two of confidence.
type Command =
  | simulate(folder: cli.File, Simulate)  // make samples from a simple model of worn cells

data Simulate {
  wear: List<Wear>,                // a stage to make (default: 1000, 3000, 6000 and 10000)
  bytes: SampleBytes = 1_048_576,  // data to write at each stage, at eight cells to a byte
  seed: u32 = 1,                   // the same seed makes the same samples
}

type SampleBytes = u32 where it > 0

Command is cli.Cli
Simulate is cli.Cli { wear as "--wear CYCLES" }

const default_stages: List<Wear> = [1000, 3000, 6000, 10_000]

fn run_simulate(folder: Path, options: Simulate) {
  stages = Set.of(if options.wear.is_empty() { default_stages } else { options.wear })
  for wear in stages {
    for path in sample_files.paths(folder, wear) {
      if io.exists(path) { fail io.error(path, :exists) }
    }
  }

  io.make_folders(folder)
  for wear in stages {
    (readings, written) = simulation.simulate(wear, options.bytes, options.seed)
    sample_files.save(folder, wear, Samples { readings, written })
  }
}

fn run(command: Command) {
  match command {
    :simulate(folder, options) => run_simulate(folder.path(), options)
  }
}

fn main() -> u8 {
  command = cli.read<Command>("flashconf") catch e { return cli.report(e) }
  run(command) catch e { return io.report(2, "flashconf: {e}") }
  0
}
