// Tests `pack` and `unpack`, and what they may write to.

import server/scenarios { CommandResult, read_file, read_file_bytes, run_command, write_file }
import ../fixtures/coder_files { SavedStage, lettered_stage, write_coder, write_lettered_coder }
import ../fixtures/printed { unpacked_cells }
import ../fixtures/stage_files { write_small_stage }
import ../main { refusal, with_tool }

// Saves the small stage's one-bit table as "coder", and two pages of its readings as "in".
fn train_small_coder(allowance: Int) {
  write_small_stage("7")
  options = "--confidence-bits 1 --page-bytes 2 --allowance {allowance}"
  expect run_command("train s -o coder {options}").exit_code == 0
  write_file("in", "aaaammmmnnnnzzzz" + "zzzznnnnmmmmaaaa")
}

test "pack and unpack carry each cell's guess and confidence" with scenarios {
  with_tool(() => {
    train_small_coder(7)
    expect run_command("pack coder in --wear 7 -o packed") == CommandResult {}
    expect read_file_bytes("packed")?.size == 14
    expect run_command("unpack coder packed -o cells") == CommandResult {}
    page: List<u8> = [3, 3, 3, 3, 1, 1, 1, 1, 0, 0, 0, 0, 2, 2, 2, 2]
    expect read_file_bytes("cells") == page + page.reversed()
    expect run_command("pack coder --wear 7", input: "") == CommandResult {}
  })
}

test "with no room for detail, pack says so and every cell arrives doubtful" with scenarios {
  with_tool(() => {
    train_small_coder(2)
    expect run_command("pack coder in --wear 7 -o packed")
      == CommandResult { stderr: "flashconf: 2 of 2 pages dropped some detail\n" }
    expect read_file_bytes("packed") == [0xff, 0, 0, 0xff]
    expect run_command("unpack coder packed -o cells") == CommandResult {}
    expect read_file_bytes("cells") == List.filled_by(32, at => u8(Int(at < 8 or at >= 24)))
  })
}

test "pack doesn't say that it dropped detail if every cell arrives exactly" with scenarios {
  with_tool(() => {
    // No cell is doubtful, so the layer lists nothing, though it only fits at a coarser scale.
    write_small_stage("7")
    expect run_command("train s -o coder --confidence-bits 1 --page-bytes 8").exit_code == 0
    write_file("in", "z".repeat(64))
    result = run_command("pack coder in --wear 7 -o packed")
    expect run_command("unpack coder packed -o cells") == CommandResult {}
    expect read_file_bytes("cells") == List.filled(64, u8(2))
    expect result == CommandResult {}
  })
}

test "pack and unpack refuse bad input, and leave the output as it was" with scenarios {
  with_tool(() => {
    train_small_coder(3)
    write_file("out", "earlier")
    expect run_command("pack coder in --wear 8 -o out")
      == refusal(2, "the coder has no table for wear 8, only for [7]")
    write_file("empty", "")
    for (command, input, message) in [
      ("pack coder --wear 7", "a".repeat(17), "page 2 has only 1 of its 16 bytes"),
      ("unpack coder", "ab", "page 1 has only 2 of its 3 bytes"),
      ("unpack coder", "ab\0abc", "page 2 is damaged: a layer runs past its allowance"),
    ] {
      write_file("bad", input)
      expect run_command("{command} bad -o out") == refusal(1, message)
      expect run_command("{command} -o empty", input: input) == refusal(1, message)
      expect run_command("{command} - -o new", input: input) == refusal(1, message)
    }

    expect read_file("empty") == "" and read_file("new") is none
    expect run_command("{each("pack --wear 7", "unpack")} coder in -o {each("in", "coder")}")
      == refusal(2, "--out is one of the inputs")

    write_file(
      "coder",
      (read_file("coder") else panic("it was saved")).replace("98,110", "110,110"),
    )
    expect run_command("pack coder in --wear 7 -o out") == refusal(
      1,
      "the coder isn't valid: \"stages[0].table\": the boundaries have to be strictly increasing",
    )
    expect read_file("out") == "earlier"
  })
}

// Two pages of 32 cells, as they're read and as they're packed into 13 bytes. The second is cut.
const whole_page = "hhaaehhahaahgahahhhhhaaaahhghhaa"
const cut_page = "bhaefaaahhcahfbahfhaahhaafachaaa"
const packed_whole_page = "sY\u{1f}>a$.\u{14}A\u{18}R'\0"
const packed_cut_page = "\u{1a}3g\u{12}a\u{1c}2\u{4}b\u{19}O\u{4}L"
const stage_of_pages = SavedStage { ..lettered_stage, low_bit: 0 }

test "pack prints every page before a partial one, and counts the cut ones" with scenarios {
  with_tool(() => {
    write_coder(page_bytes: 4, allowance: 13, stages: [stage_of_pages])
    expect run_command("pack coder.json --wear 3000", input: whole_page + cut_page)
      == CommandResult {
        stdout: packed_whole_page + packed_cut_page,
        stderr: "flashconf: 1 of 2 pages dropped some detail\n",
      }

    expect run_command("pack coder.json --wear 3000", input: cut_page + whole_page[..31])
      == CommandResult {
        ..refusal(1, "page 2 has only 31 of its 32 bytes"),
        stdout: packed_cut_page,
      }
  })
}

test "unpack prints every page before a damaged one" with scenarios {
  with_tool(() => {
    write_coder(page_bytes: 4, allowance: 13, stages: [stage_of_pages])
    damaged = "sY\u{1f}>" + "\0".repeat(8) + "\u{1}"
    result = run_command("unpack coder.json", input: packed_whole_page + packed_cut_page + damaged)
    expect result == CommandResult {
      ..refusal(1, "page 3 is damaged: its padding isn't zero"),
      stdout: unpacked_cells(
        "77661776766756767777766667757766" + "45413444552453447376677663627666"
      ),
    }
  })
}

test "pack prints no page with a coder whose boundaries repeat" with scenarios {
  with_tool(() => {
    stage = SavedStage { ..stage_of_pages, boundaries: [98, 99, 100, 101, 101, 103, 104] }
    write_coder(page_bytes: 4, allowance: 13, stages: [stage])
    expect run_command("pack coder.json --wear 3000", input: whole_page) == refusal(
      1,
      "the coder isn't valid: \"stages[0].table\": the boundaries have to be strictly increasing",
    )
  })
}

test "an input as --out is refused before a bad coder, and a file with bytes after one"
    with scenarios {
  with_tool(() => {
    command = "{each("pack", "unpack --odds-step 50")} coder.json --wear 8 -o r"
    write_file("r", "abcdefgh")
    write_file("coder.json", "[]")
    expect run_command("{command} r") == refusal(2, "--out is one of the inputs")
    expect run_command(command, input: "").stderr.contains("the coder isn't valid")

    write_lettered_coder()
    expect run_command(command, input: "")
      == refusal(2, "the coder has no table for wear 8, only for [3000]")
  })
}

test "pages from a pipe can't replace a file that holds bytes" with scenarios {
  with_tool(() => {
    write_lettered_coder()
    write_file("r", "abcdefgh")
    result = run_command("pack coder.json --wear 3000 --out r", input: "abcdefgh")
    expect read_file("r") == "abcdefgh"
    expect result == refusal(
      2,
      "--out already holds bytes, and may be where the pages come from; "
        + "name a new file, remove this one first, or read the pages from a regular file",
    )
  })
}

test "pages from a file can replace another, and those from a pipe can fill an empty one"
    with scenarios {
  with_tool(() => {
    write_lettered_coder()
    write_file("r", "abcdefgh")
    write_file("packed", "older pages")
    expect run_command("pack coder.json r --wear 3000 --out packed") == CommandResult {}
    expect run_command("unpack coder.json packed")
      == CommandResult { stdout: "\u{7}\u{5}\u{3}\u{1}\0\u{2}\u{4}\u{6}" }

    write_file("empty", "")
    expect run_command("pack coder.json --wear 3000 --out empty", input: "hgfedcba")
      == CommandResult {}
    expect run_command("unpack coder.json empty")
      == CommandResult { stdout: "\u{6}\u{4}\u{2}\0\u{1}\u{3}\u{5}\u{7}" }
  })
}
