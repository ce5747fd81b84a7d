// Writes the pages of `pack` and `unpack` to --out, or to standard output.

import file_changes
import io
import system { Disk }

pub type WouldReplace {}

pub WouldReplace is Shown {
  fn text(self) -> LogLine {
    "--out already holds bytes, and may be where the pages come from; name a new file, remove this one first, or read the pages from a regular file"
  }
}

// `source` is where the pages come from, or none for standard input. `fill` passes each page to the
// function that it's given, with whether it may have to wait for input before it has another.
pub fn write<E>(
  out: Path?,
  source: Path?,
  fill: fn(fn([u8], Bool) fails io.Error) fails E | io.Error,
) fails E | io.Error | WouldReplace {
  // Standard output is flushed before any wait.
  if out is not some(path) or path.display() is "/dev/stdout" | "/dev/fd/1" {
    return io.with_stdout(add => fill((page, _) => add(page)))
  }

  // `save_or_print` would hold a stream's pages back until it had 64 KB.
  if io.stat(path)?.kind is some(:pipe | :socket | :char_device) {
    return file_changes.write_from(file_changes.create(path), 0, (edit stream) => {
      fill((page, may_wait) => {
        stream.add(page)
        if may_wait { stream.flush() }
      })
    })
  }

  save(path, source, add => fill((page, _) => add(page)))
}

// Writes a file all or nothing.
fn save<E>(path: Path, source: Path?, fill: fn(fn([u8]) fails io.Error) fails E | io.Error)
    fails E | io.Error | WouldReplace {
  // Anything but a regular file hides where its pages come from, so they may come from `out`.
  is_source_hidden = io.stat(source else "/dev/stdin")?.kind != :file
  if is_source_hidden and would_lose_bytes(path) { fail WouldReplace {} }
  io.save_or_print(path, add => {
    fill(add)

    // The file may have got its bytes since, as from `tee`. It's only replaced once this returns.
    if is_source_hidden and would_lose_bytes(path) { fail WouldReplace {} }
  })
}

fn would_lose_bytes(out: Path) -> Bool {
  stat = io.stat(out) else return false

  // A link to one of this program's own streams, such as /dev/stdout, isn't followed by a save.
  is_replaced = io.stat_no_follow(out)?.kind == :file or Disk.save_target(out) is :other(_)
  is_replaced and stat.kind == :file and stat.size > 0
}
