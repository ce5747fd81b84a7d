// A folder of samples has two files for each stage of wear, such as 3000.readings and 3000.bits.
// The first has a byte for each cell, and the second has the written bits, lowest bit first.

import io
import ./evidence { Samples, Wear }

fn readings_path(folder: Path, wear: Wear) -> Path { "{folder}/{wear}.readings" }

fn bits_path(folder: Path, wear: Wear) -> Path { "{folder}/{wear}.bits" }

pub fn paths(folder: Path, wear: Wear) -> [Path; 2] {
  [readings_path(folder, wear), bits_path(folder, wear)]
}

// Never replaces a file, since it may hold samples that can't be made again.
pub fn save(folder: Path, wear: Wear, samples: Samples) {
  io.save_new(readings_path(folder, wear), samples.readings)
  io.save_new(bits_path(folder, wear), samples.written)
}
