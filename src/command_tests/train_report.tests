// Tests the report that `train` prints.

import server/scenarios { CommandResult, run_command, write_file }
import ../fixtures/printed { legend, odds_warning }
import ../fixtures/stage_files { write_cramped_stage, write_small_stage, write_stuck_stage }
import ../main { refusal, with_tool }
import ../training { Untrainable }

test "the report, worked by hand, where the table's odds lose bits even with no limit"
    with scenarios {
  with_tool(() => {
    // The guesses are wrong for one cell in 8, and the fine readings narrow that to one in 4 of
    // half the cells. So the guesses lose H(1/8) - H(1/4) / 2 = 0.543564 - 0.405639 bits for each
    // cell. With every cell doubtful, the table's odds cost 0.517740 bits for a right guess and
    // 1.729604 for a wrong one, which averages 0.669223.
    write_small_stage("7")
    report = """
      Wear 7: 16 cells, 2 guessed wrong

      One bit of confidence
        readings  guess  confidence  log odds
            0-97      1           1      2.19
          98-109      1           0      0.84
         110-121      0           0      0.84
         122-255      0           1      2.19

        allowance  bits lost   share  pages cut  at table's odds
                2   137925.4  100.0%        1/1         263583.7
                3   137925.4  100.0%        1/1         263583.7
             * 16        0.0    0.0%        0/1          81238.2
         no limit        0.0    0.0%        0/1          81238.2

      Two bits of confidence
        readings  guess  confidence  log odds
            0-97      1           3      2.19
          98-107      1           2      0.84
         108-108      1           1      0.84
         109-109      1           0      0.84
         110-110      0           0      0.84
         111-111      0           1      0.84
         112-121      0           2      0.84
         122-255      0           3      2.19

        allowance  bits lost   share  pages cut  at table's odds
                2   137925.4  100.0%        1/1         263583.7
                3   137925.4  100.0%        1/1         263583.7
             * 16        0.0    0.0%        0/1          81238.2
         no limit        0.0    0.0%        0/1          81238.2

      """

    // No page is cut, so --fit keeps the plain tables.
    expect run_command("train s --page-bytes 2 --allowance 16{each("", " --fit")}")
      == CommandResult { stdout: legend + report }
  })
}

test "the report leaves out a size that has no room, unless it's the coder's" with scenarios {
  with_tool(() => {
    write_file("s/1.readings", [u8(1), 1, 1, 1, 2, 2, 2, 2])
    write_file("s/1.bits", [u8(0x0f)])
    expect run_command("train s") == refusal(1, "at wear 1, {Untrainable.no_room.message}")
    report = run_command("train s --confidence-bits 1").stdout
    expect report.contains("One bit") and not report.contains("Two bits")

    // Every guess is right, at log odds of 2.19, and so costs log2(1 + e^-2.19) bits.
    expect report.ends_with("   no limit        0.0      -        0/1         153048.8\n")
  })
}

test "the whole report, where only one bit of confidence has room" with scenarios {
  with_tool(() => {
    write_cramped_stage("7")
    report = """
      Wear 7: 32 cells, 2 guessed wrong

      One bit of confidence
        readings  guess  confidence  log odds
             0-1      0           1      3.36
             2-2      0           0      1.09
             3-3      1           0      0.84
           4-255      1           1      2.94

        allowance  bits lost   share  pages cut  at table's odds
                4   121355.8  100.0%        1/1         331412.1
                5   121355.8  100.0%        1/1         331412.1
                6   121355.8  100.0%        1/1         331412.1
             * 12        0.0    0.0%        0/1          45310.4
         no limit        0.0    0.0%        0/1          45310.4

      """

    command = "train s --page-bytes 4 --allowance 12"
    expect run_command("{command} --confidence-bits 1") == CommandResult { stdout: legend + report }
    expect run_command(command) == refusal(1, "at wear 7, {Untrainable.no_room.message}")
    expect run_command("{command} --confidence-bits 1 --out s/7.bits")
      == refusal(2, "--out is one of the inputs")
  })
}

test "a cut page can lose more at the table's odds than the guesses alone" with scenarios {
  with_tool(() => {
    write_file(
      "s/3000.readings",
      "zqaznzazaaaazzjzazzazjazaaazazazzzlzakazzaaazaazapaazzlzzqazaaaz"
        + "aakzjaapazzzzajzzazqzaazazjazaazazazaaaqzzazzaazjzpoaaaoazaapzaz"
        + "azzzaaazzjpaazazzaazaqazzaazaaaqzaazzzazkoazzaazaazzzzjzazqazzaq"
        + "azzaazmzzazzzaazaazpaaazazlzazazaaaaqzazazzazokzzaaazaaznazazaaz"
        + "aanazaazzazzazazazzaaaazzazaazazazazzaazzzazjzazazzzazazzajzzzaq"
        + "zazzaaazazazazazzaazzaazzazaqzazmzzaqzazzzzzaaazzazazaazaaaazzaz"
        + "zzjzaaazalaazaazazaazaakaazzazazazzaazazzaaqaaazazzzazazaazzazaz"
        + "zzzaazamzaqkaaazzzaazzazaazzzzjzzzzzaaazapazazazzaaazaazzaaazzjz",
    )
    write_file("s/3000.bits", "VOiWtnMtgabmuduMqZVvFeCIYbsQOinjkRyZeTQFrUfJIpjOtomSYvQSXzLCpUnN")
    report = """
      Wear 3000: 512 cells, 8 guessed wrong

      One bit of confidence
        readings  guess  confidence  log odds
            0-97      1           1      6.13
          98-109      1           0      1.60
         110-121      0           0      1.69
         122-255      0           1      6.12

        allowance  bits lost   share  pages cut  at table's odds
               64    56886.0  100.0%        1/1         232660.1
               65    56886.0  100.0%        1/1         232660.1
               66    56886.0  100.0%        1/1         232660.1
               68    56886.0  100.0%        1/1         232660.1
               72    53850.3   94.7%        1/1         201162.1
             * 80    45601.7   80.2%        1/1         134480.7
               96    19668.5   34.6%        1/1          30934.1
         no limit     4581.1    8.1%        0/1           7505.8

      Two bits of confidence
        readings  guess  confidence  log odds
            0-97      1           3      6.13
          98-106      1           2      2.12
         107-107      1           1      1.29
         108-109      1           0      0.78
         110-111      0           0      0.78
         112-112      0           1      1.46
         113-121      0           2      2.19
         122-255      0           3      6.12

        allowance  bits lost   share  pages cut  at table's odds
               64    56886.0  100.0%        1/1         502746.2
               65    56886.0  100.0%        1/1         502746.2
               66    56886.0  100.0%        1/1         502746.2
               68    55134.9   96.9%        1/1         423326.8
               72    47164.7   82.9%        1/1         333900.4
             * 80    29012.7   51.0%        1/1         256895.9
               96    14007.3   24.6%        1/1          87632.0
         no limit      163.5    0.3%        0/1           3728.8

      """

    expect run_command("train s --page-bytes 64 --allowance 80")
      == CommandResult { stdout: legend + report, stderr: odds_warning(3000) }
  })
}

test "the loss at the table's odds, where low readings mean 0 and the last page is short"
    with scenarios {
  with_tool(() => {
    write_file(
      "s/0.readings",
      "ZZAAZAZAAAAZZAZAAAZZAZZAMAZAZAZAZKZZAAZKAAOZAZZAAZAAAZZAZZZAAAZA"
        + "ZZZAZAZAOZZZAAOAAAZAZZZAZAAZAZNAZZALKZZAZAAAAZZAZZZOAZZAAZZAZZZL"
        + "AZAZAZZANAZAZZZAZAZAZZZAOZZAAAZAZZZZAAZAZZZZAZZMAZAAKZZAAAZAAZOL"
        + "AZZKLLZAZAZAKZZAZZAAAZZAAZZAAAZAAAAZAZZAMZAZZAZKAAZAZAZAAAKAZZZA"
        + "ZZZZAZZNZAAZAAZAZAZZKAZAZAZAAZZAZAZZAAZKZZAAZAZAZOAZAZZAAAZZAZZA",
    )
    write_file("s/0.bits", "SXlUMlbGWOticaovjuuFOordVecFhZTpoIMeMSkl")
    report = """
      Wear 0: 320 cells, 5 guessed wrong

      One bit of confidence
        readings  guess  confidence  log odds
            0-65      0           1      5.63
           66-77      0           0      1.48
           78-89      1           0      1.22
          90-255      1           1      5.72

        allowance  bits lost   share  pages cut  at table's odds
               16    59497.9  100.0%        3/3         309950.8
               17    59497.9  100.0%        3/3         309950.8
               18    59497.9  100.0%        3/3         309950.8
               20    48590.1   81.7%        3/3         187079.5
             * 22    33736.3   56.7%        3/3          87227.2
               24    17401.6   29.2%        3/3          33667.1
         no limit     3026.9    5.1%        0/3           7731.9

      Two bits of confidence
        readings  guess  confidence  log odds
            0-65      0           3      5.63
           66-75      0           2      1.84
           76-76      0           1      1.09
           77-77      0           0      0.51
           78-78      1           0      0.51
           79-79      1           1      1.46
           80-89      1           2      1.46
          90-255      1           3      5.72

        allowance  bits lost   share  pages cut  at table's odds
               16    59497.9  100.0%        3/3         633918.0
               17    59497.9  100.0%        3/3         633918.0
               18    58485.4   98.3%        3/3         543265.6
               20    49587.8   83.3%        3/3         348538.6
             * 22    35180.4   59.1%        3/3         318958.3
               24    30564.2   51.4%        3/3         265454.8
         no limit        0.0    0.0%        0/3           5290.0

      """

    expect run_command("train s --page-bytes 16 --allowance 22 --confidence-bits 1")
      == CommandResult { stdout: legend + report, stderr: odds_warning(0) }
  })
}

test "stuck cells are costed at their level's odds, and not at their own" with scenarios {
  with_tool(() => {
    write_stuck_stage("7")
    report = """
      Wear 7: 256 cells, 8 guessed wrong

      One bit of confidence
        readings  guess  confidence  log odds
           0-107      1           1      3.84
         108-109      1           0      1.22
         110-111      0           0      1.22
         112-255      0           1      3.84

        allowance  bits lost   share  pages cut  at table's odds
               32   115492.7  100.0%        1/1         343081.6
               33   115492.7  100.0%        1/1         343081.6
               34   115492.7  100.0%        1/1         343081.6
               36   113639.5   98.4%        1/1         273465.9
             * 40   110432.5   95.6%        1/1         203850.1
               48    85537.3   74.1%        0/1          86373.6
         no limit    85537.3   74.1%        0/1          86373.6

      Two bits of confidence
        readings  guess  confidence  log odds
           0-106      1           3      3.83
         107-107      1           2      3.83
         108-108      1           1      1.46
         109-109      1           0      0.51
         110-110      0           0      0.51
         111-111      0           1      1.46
         112-112      0           2      3.83
         113-255      0           3      3.83

        allowance  bits lost   share  pages cut  at table's odds
               32   115492.7  100.0%        1/1         616382.0
               33   115492.7  100.0%        1/1         616382.0
               34   114793.3   99.4%        1/1         533926.8
               36   114440.2   99.1%        1/1         404316.6
             * 40    95910.0   83.0%        1/1         280106.3
               48    94481.9   81.8%        1/1         125531.6
         no limit        0.0    0.0%        0/1          84354.1

      """

    expect run_command("train s --page-bytes 32 --allowance 40 --confidence-bits 1")
      == CommandResult { stdout: legend + report, stderr: odds_warning(7) }
  })
}
