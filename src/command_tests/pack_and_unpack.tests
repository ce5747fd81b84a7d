// Tests `pack` and `unpack`, and what they may write to.

import server/scenarios { CommandResult, read_file, read_file_bytes, run_command, write_file }
import ../fixtures/coder_files { write_lettered_coder }
import ../fixtures/stage_files { write_small_stage }
import ../main { refusal, with_tool }

// Saves the small stage's one-bit table as "coder", and two pages of its readings as "in".
fn train_small_coder(allowance: Int) {
  write_small_stage("7")
  options = "--confidence-bits 1 --page-bytes 2 --allowance {allowance}"
  expect run_command("train s -o coder {options}").exit_code == 0
  write_file("in", "aaaammmmnnnnzzzz" + "zzzznnnnmmmmaaaa")
}

test "pack and unpack carry each cell's guess and confidence" with scenarios {
  with_tool(() => {
    train_small_coder(7)
    expect run_command("pack coder in --wear 7 -o packed") == CommandResult {}
    expect read_file_bytes("packed")?.size == 14
    expect run_command("unpack coder packed -o cells") == CommandResult {}
    page: List<u8> = [3, 3, 3, 3, 1, 1, 1, 1, 0, 0, 0, 0, 2, 2, 2, 2]
    expect read_file_bytes("cells") == page + page.reversed()
    expect run_command("pack coder --wear 7", input: "") == CommandResult {}
  })
}

test "with no room for detail, pack says so and every cell arrives doubtful" with scenarios {
  with_tool(() => {
    train_small_coder(2)
    expect run_command("pack coder in --wear 7 -o packed")
      == CommandResult { stderr: "flashconf: 2 of 2 pages dropped some detail\n" }
    expect read_file_bytes("packed") == [0xff, 0, 0, 0xff]
    expect run_command("unpack coder packed -o cells") == CommandResult {}
    expect read_file_bytes("cells") == List.filled_by(32, at => u8(Int(at < 8 or at >= 24)))
  })
}

test "pack doesn't say that it dropped detail if every cell arrives exactly" with scenarios {
  with_tool(() => {
    // No cell is doubtful, so the layer lists nothing, though it only fits at a coarser scale.
    write_small_stage("7")
    expect run_command("train s -o coder --confidence-bits 1 --page-bytes 8").exit_code == 0
    write_file("in", "z".repeat(64))
    result = run_command("pack coder in --wear 7 -o packed")
    expect run_command("unpack coder packed -o cells") == CommandResult {}
    expect read_file_bytes("cells") == List.filled(64, u8(2))
    expect result == CommandResult {}
  })
}

test "pack and unpack refuse bad input, and leave the output as it was" with scenarios {
  with_tool(() => {
    train_small_coder(3)
    write_file("out", "earlier")
    expect run_command("pack coder in --wear 8 -o out")
      == refusal(2, "the coder has no table for wear 8, only for [7]")
    write_file("empty", "")
    for (command, input, message) in [
      ("pack coder --wear 7", "a".repeat(17), "page 2 has only 1 of its 16 bytes"),
      ("unpack coder", "ab", "page 1 has only 2 of its 3 bytes"),
      ("unpack coder", "ab\0abc", "page 2 is damaged: a layer runs past its allowance"),
    ] {
      write_file("bad", input)
      expect run_command("{command} bad -o out") == refusal(1, message)
      expect run_command("{command} -o empty", input: input) == refusal(1, message)
      expect run_command("{command} - -o new", input: input) == refusal(1, message)
    }

    expect read_file("empty") == "" and read_file("new") is none
    expect run_command("{each("pack --wear 7", "unpack")} coder in -o {each("in", "coder")}")
      == refusal(2, "--out is one of the inputs")

    write_file(
      "coder",
      (read_file("coder") else panic("it was saved")).replace("98,110", "110,110"),
    )
    expect run_command("pack coder in --wear 7 -o out") == refusal(
      1,
      "the coder isn't valid: \"stages[0].table\": the boundaries have to be strictly increasing",
    )
    expect read_file("out") == "earlier"
  })
}

test "pages from a pipe can't replace a file that holds bytes" with scenarios {
  with_tool(() => {
    write_lettered_coder()
    write_file("r", "abcdefgh")
    result = run_command("pack coder.json --wear 3000 --out r", input: "abcdefgh")
    expect read_file("r") == "abcdefgh"
    expect result == refusal(
      2,
      "--out already holds bytes, and may be where the pages come from; "
        + "name a new file, remove this one first, or read the pages from a regular file",
    )
  })
}

test "pages from a file can replace another, and those from a pipe can fill an empty one"
    with scenarios {
  with_tool(() => {
    write_lettered_coder()
    write_file("r", "abcdefgh")
    write_file("packed", "older pages")
    expect run_command("pack coder.json r --wear 3000 --out packed") == CommandResult {}
    expect run_command("unpack coder.json packed")
      == CommandResult { stdout: "\u{7}\u{5}\u{3}\u{1}\0\u{2}\u{4}\u{6}" }

    write_file("empty", "")
    expect run_command("pack coder.json --wear 3000 --out empty", input: "hgfedcba")
      == CommandResult {}
    expect run_command("unpack coder.json empty")
      == CommandResult { stdout: "\u{6}\u{4}\u{2}\0\u{1}\u{3}\u{5}\u{7}" }
  })
}
