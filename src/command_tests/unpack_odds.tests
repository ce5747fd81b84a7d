// Tests `unpack --wear --odds-step`, which writes log odds.

import server/scenarios { CommandResult, read_file, read_file_bytes, run_command, write_file }
import ../fixtures/coder_files { SavedStage, write_coder, write_lettered_coder }
import ../fixtures/printed { unpacked_cells }
import ../main { refusal, with_tool }

// A coder with two stages, and sixteen cells to a page.
fn write_two_bit_coder() {
  young = SavedStage {
    wear: 1000,
    low_bit: 1,
    boundaries: [115, 123, 128, 131, 135, 140, 148],
    certainties: [1594, 1105, 706, 612, 330, 658, 975, 1281],
  }

  worn = SavedStage {
    wear: 6000,
    low_bit: 1,
    boundaries: [119, 125, 129, 131, 132, 136, 143],
    certainties: [822, 289, 123, 66, 52, 107, 282, 756],
  }

  write_coder(page_bytes: 2, allowance: 14, stages: [young, worn])
}

// A page of that coder's, which has cells of every guess and confidence.
const two_bit_page = "\u{18}3\u{1}(D\u{e}BBC\u{8}*\u{2}\0\0"

fn read_signed(path: Str) -> List<Int> {
  bytes = read_file_bytes(path) else panic("it was saved")
  bytes.map(byte => Int(i8.wrap(byte)))
}

test "unpack gives each band's log odds in steps" with scenarios {
  with_tool(() => {
    write_lettered_coder()
    expect run_command("pack coder.json --wear 3000 --out packed", input: "abcdefgh")
      == CommandResult {}
    expect run_command("unpack coder.json packed --wear 3000 --odds-step 50 --out odds")
      == CommandResult {}
    expect read_signed("odds") == [-26, -11, -5, -2, 2, 6, 11, 23]

    // The doubtful cells are nearest to 0 steps, and still have their guesses.
    expect run_command("unpack coder.json packed --wear 3000 --odds-step 1000 --out odds")
      == CommandResult {}
    expect read_signed("odds") == [-1, -1, -1, -1, 1, 1, 1, 1]
  })
}

test "unpack gives log odds only if it's asked to" with scenarios {
  with_tool(() => {
    write_two_bit_coder()
    write_file("packed", two_bit_page)
    expect run_command("unpack coder.json packed --wear 1000 --odds-step 10")
      == CommandResult { stdout: "a!\u{7f}ùB\u{7f}\u{7f}ÒaaÁ\u{7f}!" }

    expect run_command("unpack coder.json packed")
      == CommandResult { stdout: unpacked_cells("4061326615441760") }
  })
}

test "cut pages get the same log odds as whole ones, by the stage that's named" with scenarios {
  with_tool(() => {
    write_coder(page_bytes: 4, allowance: 7, stages: [
      SavedStage {
        wear: 1000,
        low_bit: 0,
        boundaries: [125, 131, 137],
        certainties: [1200, 90, 95, 1100],
      },
      SavedStage {
        wear: 6000,
        low_bit: 0,
        boundaries: [120, 131, 142],
        certainties: [795, 164, 186, 735],
      },
    ])

    packed = "\0\0\0\0a\u{10}\u{1e}\0\0\0\0\u{3}|\u{6}"
    sure = "\u{7f}"
    expect run_command("unpack coder.json --odds-step 3 --wear 6000", input: packed)
      == CommandResult {
        stdout: sure.repeat(16) + "7" + sure.repeat(15) + "7".repeat(20) + sure.repeat(8) + "7777",
      }
  })
}

test "unpack refuses bad options for log odds, and writes nothing" with scenarios {
  with_tool(() => {
    write_two_bit_coder()
    (command, input) = ("unpack coder.json{each("", " -o out")}", each("", two_bit_page))
    for options in [
      "--odds-step 10",
      "--wear 1000",
      "--wear 1000 --odds-step 0",
      "--wear 1000 --odds-step 1001",
      "--wear 1000 --odds-step -1",
      "--wear 1000 --odds-step 0.5",
    ] {
      result = run_command("{command} {options}", input: input)
      expect result.exit_code == 2 and result.stdout == "" and result.stderr.contains("--odds-step")
    }

    expect run_command("{command} --wear 4242 --odds-step 10", input: input)
      == refusal(2, "the coder has no table for wear 4242, only for [1000, 6000]")
    expect read_file_bytes("out") is none
  })
}

test "with log odds, unpack refuses bad input as it does without them" with scenarios {
  with_tool(() => {
    write_two_bit_coder()
    write_file("out", "earlier")
    command = "unpack coder.json --wear 1000 --odds-step 10"
    expect run_command(command, input: "") == CommandResult {}
    expect run_command("{command} -o coder.json") == refusal(2, "--out is one of the inputs")

    first_page = run_command(command, input: two_bit_page).stdout
    (rest, message) = each(
      ("ab", "page 2 has only 2 of its 14 bytes"),
      ("\0".repeat(13) + "a", "page 2 is damaged: its padding isn't zero"),
    )
    expect run_command(command, input: two_bit_page + rest)
      == CommandResult { ..refusal(1, message), stdout: first_page }
    expect run_command("{command} - -o new", input: two_bit_page + rest) == refusal(1, message)
    write_file("bad", two_bit_page + rest)
    expect run_command("{command} bad -o out") == refusal(1, message)
    expect read_file("out") == "earlier" and read_file("new") is none
  })
}
