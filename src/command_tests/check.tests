// Tests `check`.

import server/scenarios { CommandResult, run_command, write_file }
import ../fixtures/coder_files { SavedStage, write_coder }
import ../fixtures/printed { legend, only_size }
import ../fixtures/stage_files { CoarseStage, Room, write_small_stage }
import ../main { refusal, with_tool }
import ../tables { ConfidenceBits }

// A coder that wasn't trained on any of these tests' samples.
fn write_other_coder() {
  write_coder(page_bytes: 24, allowance: 36, stages: [
    SavedStage {
      wear: 5,
      low_bit: 1,
      boundaries: [100, 109, 118],
      certainties: [600, 100, 100, 600],
    },
    SavedStage {
      wear: 7,
      low_bit: 1,
      boundaries: [107, 108, 110],
      certainties: [450, 120, 60, 380],
    },
    SavedStage {
      wear: 4242,
      low_bit: 1,
      boundaries: [106, 109, 112],
      certainties: [500, 150, 140, 480],
    },
  ])
}

test "check measures the saved tables, even on samples that train would refuse" with scenarios {
  with_tool(() => {
    write_other_coder()
    write_file(
      "fresh/7.readings",
      "ppiipiippoipiiipjjpipiipioipjiippjppiijniniipiipjppipiippnippkip"
        + "ipiipojpppinpjipioppppippiiimpipppiipiippppioiiplipiopipilpnpiip"
        + "iioiojippppipijmippijpippipjiijpiipippjppippipippppiikipppoipoip"
        + "jippipjkpppjipippippiiippiippikoppipppijippjppipppijpoipiippnmip"
        + "ipipijippipipjippnijooipipijppipokkipikpipipiiipppioopipiikpppjp"
        + "lipnpojppppiiijpiiiipoipipiojjipppiippipjkipliiplipmioipjpiippip"
        + "pppiipkpjpipkpjpiiipikioiipojpippiipikipjmppiikoppipiiippipojiip"
        + "ppkipiiomppinjipjpilopiniiippplpjiijpiimipipipippinpjiipipioipip",
    )
    write_file("fresh/7.bits", "ltkurmidMdANlhKakhYzKRxHSXrfDILCujLMnuDGKxOuLwSMXUwSvstrlhMGoUvU")
    write_file("fresh/4242.readings", "kkkkkkkkkkkkkkkk")
    write_file("fresh/4242.bits", "eq")
    report = """
      Wear 7: 512 cells, 11 guessed wrong

      One bit of confidence
        readings  guess  confidence  log odds
           0-106      1           1      4.50
         107-107      1           0      1.20
         108-109      0           0      0.60
         110-255      0           1      3.80

        allowance  bits lost   share  pages cut  at table's odds
               24    89059.0  100.0%        3/3         477912.2
               25    89059.0  100.0%        3/3         477912.2
               27    83960.3   94.3%        3/3         322640.5
               30    67754.1   76.1%        3/3         136601.4
             * 36    42257.5   47.4%        1/3          55641.1
         no limit    34237.2   38.4%        0/3          46124.0

      Wear 4242: 16 cells, 8 guessed wrong

      One bit of confidence
        readings  guess  confidence  log odds
           0-105      1           1      5.00
         106-108      1           0      1.50
         109-111      0           0      1.40
         112-255      0           1      4.80

        allowance  bits lost  share  pages cut  at table's odds
               24        0.0      -        0/1         372599.2
               25        0.0      -        0/1         372599.2
               27        0.0      -        0/1         372599.2
               30        0.0      -        0/1         372599.2
             * 36        0.0      -        0/1         372599.2
         no limit        0.0      -        0/1         372599.2

      """

    expect run_command("check coder.json fresh") == CommandResult { stdout: legend + report }
  })
}

test "check refuses a stage that the coder lacks or that has no cells, and prints no report"
    with scenarios {
  with_tool(() => {
    write_other_coder()
    write_small_stage("7")
    write_file("s/4242.readings", "")
    write_file("s/4242.bits", "")
    expect run_command("check coder.json s")
      == refusal(1, "at wear 4242, the samples have no cells")

    write_small_stage("4242")
    write_small_stage("9")
    expect run_command("check coder.json s")
      == refusal(2, "the coder has no table for wear 9, only for [5, 7, 4242]")
  })
}

test "check refuses bad coders as pack does, and bad samples as train does" with scenarios {
  with_tool(() => {
    expect run_command("check coder.json s") == refusal(2, `"coder.json": no such file or folder`)
    write_file("coder.json", "[]")
    expect run_command("check coder.json s") == run_command("pack coder.json --wear 7", input: "")

    write_other_coder()
    expect run_command("check coder.json s") == refusal(2, `"s": no such file or folder`)
    for name in ["notes.txt", "7.readings", "7.bits", "07.bits"] {
      write_file("s/{name}", "abc")
      result = run_command("check coder.json s")
      expect result.exit_code != 0 and result == run_command("train s")
    }
  })
}

test "check takes the longest odds that a coder can hold, though every guess is wrong"
    with scenarios {
  with_tool(() => {
    certainties = List.filled(4, 65_535)
    stage = SavedStage { wear: 7, low_bit: 1, boundaries: [1, 2, 3], certainties }
    write_coder(page_bytes: 1, allowance: 1, stages: [stage])
    write_file("s/7.readings", "aaaaaaaa")
    write_file("s/7.bits", [u8(0xff)])

    // Each cell costs 655.35 / ln 2 bits.
    report = run_command("check coder.json s").stdout
    expect report.contains("Wear 7: 8 cells, 8 guessed wrong\n")
    expect report.ends_with("   no limit        0.0      -        0/1      945470195.0\n")
  })
}

test "on the training samples, check gives train's figures for the coder's tables, and no warning" (
  stages: [CoarseStage; 2],
  bits: ConfidenceBits,
  room: Room,
) with scenarios {
  with_tool(() => {
    for wear, stage in stages { stage.write(wear) }
    options = "--confidence-bits {bits} {room.options()}{each("", " --fit")}"
    trained = run_command("train s -o coder {options}")
    expect trained.exit_code == 0
    report = trained.stdout.replace(", fitted to {room.page_bytes + room.extra_bytes} bytes", "")
    expect run_command("check coder s") == CommandResult { stdout: only_size(report, bits) }
  })
}
