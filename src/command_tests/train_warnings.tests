// Tests `train`'s two warnings.

import json
import server/scenarios { CommandResult, read_file, run_command, write_file }
import ../coders { Coder }
import ../evidence { Wear }
import ../fixtures/bit_order { bytes_of }
import ../fixtures/printed {
  legend, odds_warning, only_size, order_warning, read_rows, starred, unpacked_cells,
}
import ../fixtures/stage_files { CoarseStage, Room, write_small_stage, write_stuck_stage }
import ../main { refusal, with_tool }
import ../tables { ConfidenceBits, Table }
import ../training { Untrainable }

test "train warns of a level of stuck cells, and still saves its table" with scenarios {
  with_tool(() => {
    write_small_stage("5")
    write_stuck_stage("7")
    report = """
      Wear 5: 16 cells, 2 guessed wrong

      One bit of confidence
        readings  guess  confidence  log odds
            0-97      1           1      2.19
          98-109      1           0      0.84
         110-121      0           0      0.84
         122-255      0           1      2.19

        allowance  bits lost   share  pages cut  at table's odds
               32   137925.4  100.0%        1/1         263583.7
               33   137925.4  100.0%        1/1         263583.7
               34   137925.4  100.0%        1/1         263583.7
               36   137925.4  100.0%        1/1         263583.7
               40   137925.4  100.0%        1/1         263583.7
               48   137925.4  100.0%        1/1         263583.7
             * 80    78820.3   57.1%        1/1         172411.0
         no limit        0.0    0.0%        0/1          81238.2

      Two bits of confidence
        readings  guess  confidence  log odds
            0-97      1           3      2.19
          98-107      1           2      0.84
         108-108      1           1      0.84
         109-109      1           0      0.84
         110-110      0           0      0.84
         111-111      0           1      0.84
         112-121      0           2      0.84
         122-255      0           3      2.19

        allowance  bits lost   share  pages cut  at table's odds
               32   137925.4  100.0%        1/1         263583.7
               33   137925.4  100.0%        1/1         263583.7
               34   137925.4  100.0%        1/1         263583.7
               36   137925.4  100.0%        1/1         263583.7
               40   137925.4  100.0%        1/1         263583.7
               48   137925.4  100.0%        1/1         263583.7
             * 80    78820.3   57.1%        1/1         263583.7
         no limit        0.0    0.0%        0/1          81238.2

      Wear 7: 256 cells, 8 guessed wrong

      One bit of confidence
        readings  guess  confidence  log odds
           0-107      1           1      3.84
         108-109      1           0      1.22
         110-111      0           0      1.22
         112-255      0           1      3.84

        allowance  bits lost   share  pages cut  at table's odds
               32   115492.7  100.0%        1/1         343081.6
               33   115492.7  100.0%        1/1         343081.6
               34   115492.7  100.0%        1/1         343081.6
               36   113639.5   98.4%        1/1         273465.9
               40   110432.5   95.6%        1/1         203850.1
               48    85537.3   74.1%        0/1          86373.6
             * 80    85537.3   74.1%        0/1          86373.6
         no limit    85537.3   74.1%        0/1          86373.6

      Two bits of confidence
        readings  guess  confidence  log odds
           0-106      1           3      3.83
         107-107      1           2      3.83
         108-108      1           1      1.46
         109-109      1           0      0.51
         110-110      0           0      0.51
         111-111      0           1      1.46
         112-112      0           2      3.83
         113-255      0           3      3.83

        allowance  bits lost   share  pages cut  at table's odds
               32   115492.7  100.0%        1/1         616382.0
               33   115492.7  100.0%        1/1         616382.0
               34   114793.3   99.4%        1/1         533926.8
               36   114440.2   99.1%        1/1         404316.6
               40    95910.0   83.0%        1/1         280106.3
               48    94481.9   81.8%        1/1         125531.6
             * 80    83016.3   71.9%        1/1          84354.1
         no limit        0.0    0.0%        0/1          84354.1

      """

    expect run_command("train s --page-bytes 32 --allowance 80 --out coder.json")
      == CommandResult { stdout: legend + report, stderr: odds_warning(5) + order_warning(7) }

    expect run_command("pack coder.json s/7.readings --wear 7 --out packed")
      == CommandResult { stderr: "flashconf: 1 of 1 pages dropped some detail\n" }
    digits = "5544455455445354553424545442555445454554444554545544455443545554"
      + "5454555444453504144545545445535454455554555414544455445454455544"
      + "5454545445445434555452504555445455544154554454545545445244443554"
      + "5254445444545254454554545025555444445554445455545454445454445554"
    expect run_command("unpack coder.json packed")
      == CommandResult { stdout: unpacked_cells(digits) }
  })
}

test "train warns without --out too, but not if it refuses another stage" with scenarios {
  with_tool(() => {
    write_stuck_stage("7")
    expect run_command("train s").stderr == order_warning(7) + odds_warning(7)
    write_file("s/8.readings", "")
    write_file("s/8.bits", "")
    expect run_command("train s") == refusal(1, "at wear 8, {Untrainable.no_evidence.message}")
  })
}

test "train warns if its cut pages lose more than the guesses alone, and still saves its table"
    with scenarios {
  with_tool(() => {
    write_file(
      "s/9000.readings",
      "[fRQKD[^h`cefKR_iJJVQbIfg^hFRCZne^[[R`ci[Uic[jjj`ikFJS<ZjL___`Pn"
        + "fFdHR:a`YcbiGBkhm`eXNJK^^acIQIP[g^L`[EDghEG_aJ_eVM]E8DcaXNKQUGlX"
        + "fJcefCPqaL_c^cldrhfeTadadgfIcQfajG]Hc^]]ieQ>caSenMCbde^hahRbccIW"
        + "abYMAHYglNc]jIPdblMFdLCsV^SjnGP[ae_kOAFd[QZ_ZT[nfd@LJi_o[`dTRhV_"
        + "dfmKYfhaVAR]_Oo]jJCGTFOifHCcF;W[kThjp^?`[?CFrJIhe_FIUeBhbFVDbJNc"
        + "oGeboCDYgecZL_C[sgdMdNL`bZjMJEidaMDZGcEpjNCfcl`Y^QFZo_Xm^kYIaK`n"
        + "cAc_@nHdTE]CFffje@NfBHaecePibn=bj`dILcPk_CNIHZ`]gcXZN[eghF_XDMM]"
        + "hHZKG=JagTTjKg``d^i<NbImhipkUe[cid`QbHQYfLdbdMfmdiM[iZ]hoQeSkdH[",
    )
    write_file(
      "s/9000.bits",
      "< ^x\u{10}\u{2}xB:0xxd&:&"
        + "b\u{2}\u{10}(\u{a}L\u{6}Dxbldp\"\\\u{18}"
        + "\u{8}\"~6BnLjbXh:V\u{6}F("
        + "R\u{1a}6DH\u{1e}\u{10}zz\u{16}X\u{10}h&\u{4}J",
    )
    report = """
      Wear 9000: 512 cells, 17 guessed wrong

      One bit of confidence
        readings  guess  confidence  log odds
            0-80      1           1      4.59
           81-85      1           0      1.51
           86-90      0           0      1.13
          91-255      0           1      4.76

        allowance  bits lost   share  pages cut  at table's odds
               64    93460.2  100.0%        1/1         307365.7
               65    93460.2  100.0%        1/1         307365.7
               66    93460.2  100.0%        1/1         307365.7
               68    93460.2  100.0%        1/1         307365.7
             * 72    91162.0   97.5%        1/1         277509.5
               80    84803.8   90.7%        1/1         213552.6
               96    54779.4   58.6%        1/1          69467.5
         no limit    31642.1   33.9%        0/1          32110.5

      Two bits of confidence
        readings  guess  confidence  log odds
            0-75      1           3      5.38
           76-80      1           2      3.27
           81-84      1           1      1.81
           85-85      1           0      0.00
           86-88      0           0      0.84
           89-90      0           1      1.29
          91-100      0           2      4.14
         101-255      0           3      5.60

        allowance  bits lost   share  pages cut  at table's odds
               64    93460.2  100.0%        1/1         598262.0
               65    93460.2  100.0%        1/1         598262.0
               66    93460.2  100.0%        1/1         598262.0
               68    92224.3   98.7%        1/1         516602.4
             * 72    87501.7   93.6%        1/1         334274.6
               80    62987.1   67.4%        1/1         254302.9
               96    57355.0   61.4%        1/1         155519.6
         no limit    20180.9   21.6%        0/1          23503.9

      """

    expect run_command("train s --page-bytes 64 --allowance 72 -o coder")
      == CommandResult { stdout: legend + report, stderr: odds_warning(9000) }
    expect run_command("check coder s") == CommandResult { stdout: only_size(legend + report, 2) }
  })
}

// Counts the cells one at a time, by the guess and confidence that the table gives them.
fn misleads(table: Table, readings: [u8]) -> Bool {
  var cells = [[0; 4]; 2], wrong = [[0; 4]; 2]
  for at, reading in readings {
    (guess, confidence) = (table.guess(reading), table.confidence(reading))
    cells[guess][confidence] += 1
    if guess != at % 2 { wrong[guess][confidence] += 1 }
  }

  for guess in 0..2 {
    seen = [0, 1, 2, 3].filter(confidence => cells[guess][confidence] > 0)
    shares = seen.map(confidence => F64(wrong[guess][confidence]) / F64(cells[guess][confidence]))
    if shares != shares.sorted_by(share => -share) { return true }
  }

  false
}

// Reads the rule for the warning about the table's odds off the printed rows of one table.
fn shows_worse_than_guesses(section: Str) -> Bool {
  rows = read_rows(section)
  starred(rows).is_cut and starred(rows).lost_at_odds > rows[0].lost
}

test "train warns of just the stages whose saved tables mislead or lose too much, in order of wear" (
  stages: [CoarseStage; 3],
  bits: ConfidenceBits,
  room: Room?,
  is_fitted: Bool,
) with scenarios {
  with_tool(() => {
    wears: [Wear; 3] = [9, 10, 200]
    for at, stage in stages { stage.write(wears[at]) }

    options = (room?.options() else "") + if is_fitted { " --fit" } else { "" }
    result = run_command("train s -o coder --confidence-bits {bits} {options}")
    expect result.exit_code == 0
    coder = json.decode<Coder>(read_file("coder") else panic("it was saved"))
    report = only_size(result.stdout, bits)
    sections = report.split_text("\nWear ").list()
    var expected = ""
    for at, stage in stages {
      if misleads(coder.stages[at].table, stage.readings()) { expected += order_warning(wears[at]) }
      if not is_fitted and shows_worse_than_guesses(sections[at + 1]) {
        expected += odds_warning(wears[at])
      }
    }

    expect result.stderr == expected
  })
}

test "train doesn't warn of a loss that's only greater before it's rounded" with scenarios {
  with_tool(() => {
    // Each reading is guessed right for 606 cells and wrong for 394, so the guesses lose nothing.
    // The table's log odds are 0.43, and not 0.4305, which costs 0.048 bits for a million cells.
    write_file("s/1.readings", List.filled_by(4000, cell => u8(97 + cell / 1000)))
    written = List.filled_by(4000, cell => Int((cell % 1000 < 394) != (cell < 2000)))
    write_file("s/1.bits", bytes_of(written, 500))
    result = run_command("train s --page-bytes 500 --allowance 500")
    expect result.stdout.contains("  * 500        0.0      -        1/1              0.0\n")
    expect result.exit_code == 0 and result.stderr == ""
  })
}
