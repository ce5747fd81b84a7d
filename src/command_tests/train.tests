// Tests what `train` saves, and what it refuses.

import json
import random
import server/scenarios { CommandResult, read_file, run_command, write_file }
import ../coders { Coder }
import ../fixtures/bit_order { bytes_of }
import ../fixtures/printed { legend, odds_warning }
import ../fixtures/stage_files { Room, write_small_stage, write_stuck_stage }
import ../main { refusal, with_tool }
import ../tables
import ../training { Untrainable }

test "train saves a table for each stage, in order of wear" with scenarios {
  with_tool(() => {
    write_small_stage("10")
    write_small_stage("9")
    write_file("s/notes.txt", "other files are ignored")
    result = run_command("train s -o coder --confidence-bits 1 --page-bytes 2")
    expect result.exit_code == 0 and result.stderr == odds_warning(9) + odds_warning(10)
    expect result.stdout.contains("  98-109      1           0      0.84\n")

    // The odds are 4.5 / 0.5 and 3.5 / 1.5, and readings that weren't seen count as doubtful.
    table = `{"low_bit":1,"boundaries":[98,110,122],"certainties":[219,84,84,219]}`
    expect read_file("coder")
      == `{"sizes":{"page_bytes":2,"allowance":3},"stages":[{"wear":9,"table":`
        + table
        + `},{"wear":10,"table":`
        + table
        + "}]}\n"
  })
}

test "train refuses samples that it can't use, and saves nothing" with scenarios {
  with_tool(() => {
    expect run_command("train s -o coder") == refusal(2, `"s": no such file or folder`)
    write_file("s/notes.txt", "")
    expect run_command("train s -o coder")
      == refusal(1, "the folder has no samples, such as 3000.readings and 3000.bits")

    write_small_stage("1")
    write_file("s/2.bits", "")
    expect run_command("train s -o coder") == refusal(2, `"s/2.readings": no such file or folder`)
    write_file("s/2.readings", "abc")
    expect run_command("train s -o coder") == refusal(1, "wear 2 has 3 readings but 0 written bits")
    write_file("s/2.readings", "")
    expect run_command("train s -o coder")
      == refusal(1, "at wear 2, {Untrainable.no_evidence.message}")

    name = each("02.bits", "new.readings", "-1.bits")
    write_file("s/{name}", "")
    expect run_command("train s -o coder")
      == refusal(1, "\"{name}\" isn't named by its wear, as 3000.readings is")
    expect read_file("coder") is none
  })
}

test "train checks its options" with scenarios {
  with_tool(() => {
    write_small_stage("1")
    expect run_command("train s -o s/1.bits") == refusal(2, "--out is one of the inputs")
    option = each("--allowance 4095", "--allowance 32769", "--page-bytes 0", "--confidence-bits 3")
    expect run_command("train s {option}").exit_code == 2
  })
}

fn mismatch(wear: Int) -> CommandResult {
  refusal(
    1,
    "at wear {wear}, the bits may not match the readings: the best guess is wrong "
      + "more than nine tenths as often as always guessing the commoner bit",
  )
}

test "train refuses a stage whose bits were written highest first, which check still reports on"
    with scenarios {
  with_tool(() => {
    readings = "zKgjeDHiqLl>k@BfiQjAfo`_nFejbdGhfrDJEHJZjT<[eEJjidRNnmMxe?gEC?=^"
      + "iHeNNj>acJNcNBech;ijdFpbrhs?pb?nmPdhf>op]hc?R^kkgZolfcHod]Hfm@i["
      + "hIE@r]GgmihEOV_kzCidXifgshQfDdCddqjNPBVihdgQK^jjhEhLDm;aq8ABbA:m"
      + "jmfkFmEigeGkADkgpNlEN>Ctfj`d@RHdmLmhecLon3RNileibErafbkipGIkQphf"
      + "[EIogQTgeeaiid`b^C?KA:SQ^[7cRhGacON@KMdr[IXeJhCrZkkZ@iamjhi_EE[l"
      + "cvWPR8cdhfP?DPcnftH`dJlefAndPREec;Fh?iqnphKlD]kshdqk;[<XfaQ9CKGU"
      + "kGv5NidjaoVClhOhZAiSn`>gVFPSDhiiciSd@j9gelEjEAmshndEqgEXgaaXGK?i"
      + "fBLh>vcuaEeeaFDjkkbgJm@[acFCENoceMgQa`FhvCAIjFhjnmmpKEcimEAFeEga"
    bits = "bj\u{a}B|fLzZ6\"H\"\u{18}@$N\u{18}\u{12}Tx\u{18}"
      + "ZnP4zpB\u{e}\u{2}\u{16}f\u{0}~T>R\u{10}08<$r"
      + "\u{16}\u{14}P|\u{1a}LJ\u{1e}T4Hp\u{16}bP<J.0."
    write_file("s/1000.readings", readings)
    write_file("s/1000.bits", bits)
    write_file("s/3000.readings", readings)
    write_file("s/3000.bits", bits)
    expect run_command("train s --out coder.json").exit_code == 0
    coder = read_file("coder.json")

    write_file("s/3000.bits", bits.bytes.map(byte => byte.reverse_bits()))
    expect run_command("train s --out coder.json{each("", " --fit")}") == mismatch(3000)
    expect read_file("coder.json") == coder

    checked = run_command("check coder.json s")
    expect checked.exit_code == 0 and checked.stderr == ""
    expect checked.stdout.contains("Wear 3000: 512 cells")
  })
}

test "a best guess that's wrong exactly nine tenths as often still trains" with scenarios {
  with_tool(() => {
    // Always guessing the same bit is wrong for 20 cells, and here the best guess is for 19.
    write_file("s/7.bits", List.filled(5, u8(0x0f)))
    write_file("s/7.readings", "aaaaaaaaaaaaaaaaaaazaazzzzzzzzzzzzzzzzzz")
    expect run_command("train s --page-bytes 5 --allowance 40") == mismatch(7)

    write_file("s/7.readings", "aaaaaaaaaaaaaaaaaaazazzzzzzzzzzzzzzzzzzz")
    report = """
      Wear 7: 40 cells, 18 guessed wrong

      One bit of confidence
        readings  guess  confidence  log odds
           0-108      1           1      0.19
         109-109      1           0      0.00
         110-110      0           0      0.00
         111-255      0           1      0.19

        allowance  bits lost  share  pages cut  at table's odds
                5        0.0      -        1/1           7225.5
                6        0.0      -        1/1           7225.5
                7        0.0      -        0/1             20.3
             * 40        0.0      -        0/1             20.3
         no limit        0.0      -        0/1             20.3

      Two bits of confidence
        readings  guess  confidence  log odds
           0-106      1           3      0.19
         107-107      1           2      0.00
         108-108      1           1      0.00
         109-109      1           0      0.00
         110-110      0           0      0.00
         111-111      0           1      0.00
         112-112      0           2      0.00
         113-255      0           3      0.19

        allowance  bits lost  share  pages cut  at table's odds
                5        0.0      -        1/1           7225.5
                6        0.0      -        1/1           7225.5
                7        0.0      -        1/1           7225.5
             * 40        0.0      -        0/1             20.3
         no limit        0.0      -        0/1             20.3

      """

    expect run_command("train s --page-bytes 5 --allowance 40")
      == CommandResult { stdout: legend + report }
  })
}

// Cells on four readings, only some of which have anything to do with the bits that were written.
data WeakStage {
  seed: u32,
  byte_count: Int where 1 <= it <= 12,
  ones_in_8: Int where 1 <= it <= 7,
  matched_in_8: Int where 0 <= it <= 4,
  low_bit: tables.Bit,
  is_at_scale_end: Bool,  // which leaves no room for two bits of confidence
}

// Returns each cell's reading and its written bit.
fn WeakStage.cells(self) -> List<(u8, Int)> {
  var rng = random.new(@seed)
  List.filled_by(8 * @byte_count, _ => {
    bit = Int(rng.below(8) < @ones_in_8)
    is_high = if rng.below(8) < @matched_in_8 { bit != @low_bit } else { rng.below(2) == 0 }
    (u8(100 * Int(not @is_at_scale_end) + 2 * Int(is_high) + rng.below(2)), bit)
  })
}

fn count_wrong(cells: [(u8, Int)], guess: fn(u8) -> Int) -> Int {
  cells.count(((reading, bit)) => guess(reading) != bit)
}

test "train saves a table just if its guess avoids a tenth of a constant guess's mistakes" (
  stage: WeakStage,
  fit_to: Room?,
) with scenarios {
  with_tool(() => {
    cells = stage.cells()
    write_file("s/8.readings", cells.map(cell => cell.0))
    write_file("s/8.bits", bytes_of(cells.map(cell => cell.1), stage.byte_count))
    write_stuck_stage("7")  // It has a warning, which a refusal has to hold back.
    write_file("coder", "earlier")

    constant = min(count_wrong(cells, _ => 0), count_wrong(cells, _ => 1))
    var fewest = constant
    for (boundary, _) in cells {
      wrong = count_wrong(cells, reading => Int(reading >= boundary))
      fewest = min(fewest, min(wrong, cells.size - wrong))
    }

    fit = fit_to.map(room => " --fit {room.options()}") else ""
    result = run_command("train s -o coder{fit}")
    saved = read_file("coder") else panic("it's never removed")
    if fewest == constant {
      expect result == refusal(1, "at wear 8, {Untrainable.no_evidence.message}")
    } else if 10 * fewest > 9 * constant {
      expect result == mismatch(8)
    } else if stage.is_at_scale_end {
      expect result == refusal(1, "at wear 8, {Untrainable.no_room.message}")
    } else {
      expect result.exit_code == 0
      table = json.decode<Coder>(saved).stages[1].table
      expect 10 * count_wrong(cells, reading => table.guess(reading)) <= 9 * constant
    }

    expect (saved == "earlier") == (result.exit_code != 0)
  })
}
