// Writes the pages of `pack` and `unpack` to --out, or to standard output.

import io
import system { Disk }

pub type WouldReplace {}

pub WouldReplace is Shown {
  fn text(self) -> LogLine {
    "--out already holds bytes, and may be where the pages come from; name a new file, remove this one first, or read the pages from a regular file"
  }
}

// `source` is where the pages come from, or none for standard input.
pub fn write<E>(out: Path?, source: Path?, fill: fn(fn([u8]) fails io.Error) fails E | io.Error)
    fails E | io.Error | WouldReplace {
  path = out else return io.with_stdout(fill)

  // Anything but a regular file hides where its pages come from, so they may come from `out`.
  is_source_hidden = io.stat(source else "/dev/stdin")?.kind != :file
  if is_source_hidden and would_lose_bytes(path) { fail WouldReplace {} }
  io.save_or_print(path, add => {
    fill(add)

    // The file may have got its bytes since, as from `tee`. It's only replaced once this returns.
    if is_source_hidden and would_lose_bytes(path) { fail WouldReplace {} }
  })
}

fn would_lose_bytes(out: Path) -> Bool {
  stat = io.stat(out) else return false

  // A link to one of this program's own streams, such as /dev/stdout, isn't followed by a save.
  is_replaced = io.stat_no_follow(out)?.kind == :file or Disk.save_target(out) is :other(_)
  is_replaced and stat.kind == :file and stat.size > 0
}
