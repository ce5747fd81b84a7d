// The rules for --out: which files it may replace, and how the pages of `pack` and `unpack` reach
// it.

import file_changes
import io
import system { Disk }
import ./transfer { AddPage }

pub table Refusal | message: Literal {
  is_input        | "--out is one of the inputs"
  holds_bytes     | "--out already holds bytes, and may be where the pages come from; name a new file, remove this one first, or read the pages from a regular file"
}

pub Refusal is Shown {
  fn text(self) -> LogLine { "{@message}" }
}

// Fails if `out` is one of these files, by any of its names.
pub fn protect_inputs(out: Path?, inputs: [Path]) {
  path = out else return
  for input in inputs {
    if io.is_same_file(path, input) { fail Refusal.is_input }
  }
}

// Where a command's pages come from and go to, with none for standard input or output. The only way
// to make one is `Route.checked`, so no page is written before `out` is compared with the inputs.
pub type Route { source: Path?, out: Path? }

pub fn Route.checked(coder: Path, take source: Path?, take out: Path?) -> Route {
  protect_inputs(out, [coder])
  route = Route { source, out }

  // Only a file is replaced, so a terminal or /dev/null may be both standard input and the output.
  if route.source is not none or (route.out is some(path) and is_regular_file(path)) {
    protect_inputs(route.out, [route.source_path()])
  }

  route
}

fn Route.source_path(self) -> Path { @source else "/dev/stdin" }

pub fn Route.open_source(self) -> io.Reader { io.reader_or_stdin(@source) }

// Writes each page that `fill` passes to the function that it's given.
pub fn Route.write<E>(self, fill: fn(AddPage) fails E | io.Error) fails E | io.Error | Refusal {
  if @out is some(path) {
    match destination_of(path) {
      :standard_output => print_pages(fill)
      :stream => stream_pages(path, fill)
      :file_with_bytes | :nothing_to_lose => @save_pages(path, fill)
    }
  } else {
    print_pages(fill)
  }
}

// Standard output is flushed before any wait.
fn print_pages<E>(fill: fn(AddPage) fails E | io.Error) fails E | io.Error {
  io.with_stdout(add => fill((page, _) => add(page)))
}

// `save_or_print` would hold a stream's pages back until it had 64 KB.
fn stream_pages<E>(out: Path, fill: fn(AddPage) fails E | io.Error) fails E | io.Error {
  file_changes.write_from(file_changes.create(out), 0, (edit stream) => {
    fill((page, next) => {
      stream.add(page)
      if next is :may_wait { stream.flush() }
    })
  })
}

// Writes a file all or nothing.
fn Route.save_pages<E>(self, out: Path, fill: fn(AddPage) fails E | io.Error)
    fails E | io.Error | Refusal {
  // Anything but a regular file hides where its pages come from, so they may come from `out`.
  is_source_hidden = not is_regular_file(@source_path())
  if is_source_hidden { protect_bytes(out) }
  io.save_or_print(out, add => {
    fill((page, _) => add(page))

    // The file may have got its bytes since, as from `tee`. It's only replaced once this returns.
    if is_source_hidden { protect_bytes(out) }
  })
}

fn protect_bytes(out: Path) {
  if destination_of(out) is :file_with_bytes { fail Refusal.holds_bytes }
}

type Destination =
  | standard_output
  | stream           // a pipe, a socket or a device
  | file_with_bytes  // a regular file whose bytes a save would replace
  | nothing_to_lose  // a new or empty file, or one that a save would only add to

fn destination_of(out: Path) -> Destination {
  // By these two names, standard output is printed to just as if there were no --out.
  if out.display() is "/dev/stdout" | "/dev/fd/1" { return :standard_output }

  stat = io.stat(out) else return :nothing_to_lose
  if stat.kind is :pipe | :socket | :char_device { return :stream }
  if stat.kind != :file or stat.size == 0 { return :nothing_to_lose }

  // Any other name for standard output or error is a link that a save doesn't follow. So the file
  // that the stream is redirected to isn't replaced.
  is_replaced = io.stat_no_follow(out)?.kind == :file or Disk.save_target(out) is :other(_)
  if is_replaced { :file_with_bytes } else { :nothing_to_lose }
}

fn is_regular_file(path: Path) -> Bool { io.stat(path)?.kind == :file }
