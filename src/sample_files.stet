// A folder of samples has two files for each stage of wear, such as 3000.readings and 3000.bits.
// The first has a byte for each cell, and the second has the written bits, lowest bit first.

import io
import ./evidence { Samples, Wear }

fn readings_path(folder: Path, wear: Wear) -> Path { "{folder}/{wear}.readings" }

fn bits_path(folder: Path, wear: Wear) -> Path { "{folder}/{wear}.bits" }

pub fn paths(folder: Path, wear: Wear) -> [Path; 2] {
  [readings_path(folder, wear), bits_path(folder, wear)]
}

// Never replaces a file, since it may hold samples that can't be made again.
pub fn save(folder: Path, wear: Wear, samples: Samples) {
  io.save_new(readings_path(folder, wear), samples.readings)
  io.save_new(bits_path(folder, wear), samples.written)
}

// Returns the stages in order of wear. A stage counts if either of its files is there, so that a
// missing half is noticed when it's loaded.
pub fn list_stages(folder: Path) -> List<Wear> {
  var stages = List<Wear>()
  for name in io.list_names(folder) {
    stem = name.strip_suffix(".readings") else name.strip_suffix(".bits") else continue
    wear = parse_wear(stem) else fail BadSamples.name(name)
    stages.push_unique(wear)
  }

  if stages.is_empty() { fail BadSamples.no_stages }
  stages.sorted()
}

// Only one spelling is accepted, since the files are opened by the number.
fn parse_wear(text: Str) -> Wear? {
  wear = try Wear.of(try text.to_int())
  if text == "{wear}" { wear } else { none }
}

pub fn load(folder: Path, wear: Wear) -> Samples {
  readings = io.read(readings_path(folder, wear))
  written = io.read(bits_path(folder, wear))
  if readings.size != 8 * written.size {
    fail BadSamples.unpaired(wear, readings.size, 8 * written.size)
  }

  Samples(readings, written)
}

pub type BadSamples = no_stages | name(Text) | unpaired(Wear, readings: Int, bits: Int)

pub BadSamples is Shown {
  fn text(self) -> LogLine {
    match self {
      :no_stages => "the folder has no samples, such as 3000.readings and 3000.bits"
      :name(name) => "{name} isn't named by its wear, as 3000.readings is"
      :unpaired(wear, readings, bits) =>
        "wear {wear} has {readings} readings but {bits} written bits"
    }
  }
}
