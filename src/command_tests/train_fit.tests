// Tests `train --fit`. The rules of its search are tested in src/fitting.tests.

import server/scenarios { CommandResult, run_command, write_file }
import ../fixtures/printed { legend, only_size }
import ../main { with_tool }

test "--fit replaces the tables that cut a page, and check agrees with it" with scenarios {
  with_tool(() => {
    write_file(
      "s/6000.readings",
      "piiippippipiijipippipjippiipjiipipppipippipiiiipiiipppkppipipiip"
        + "ppnppjippipioiippiippjippipkipippipjpiinomipipipijoipiippoipjpip"
        + "nipipoippkkpipipipppppipkppiipiojiipiniplippooipjknpipmpppinpikm"
        + "oippiiippiipiijpppoipiipiipppoippiplppipiiippijppnoipiippiiipoip"
        + "ipppppippiiippipjioppiipopkppiipipnpppipppopiiipipjpimipplipppip"
        + "iiiipjipkiippijpiiipipippilpppippipipiipopiippippppjjpipjppiipip"
        + "ppipjpioiijpppippnpiipipiijpiiipippiiiipipiponippiiippipiiipopip"
        + "jiopppippkpiiiipipipiiioipilppippiipppipiippopipiiippiipipjopoin"
        + "iiipppipipopiiipippipiipipijpiipiipoipipiipippipipipnpioiiippiip"
        + "piiipijpimoipijpipipiilppippiiioioopjpipppiiopipppppipipoiiipiip"
        + "jipippjpilpiipipiipoiijpipjoiiippioikiippjppkpjpiipppikpoipiijin"
        + "ipppipioooppipipjppiipipiiimppippjipjiippjpiiiioiopppijpipoiiiip"
        + "ipipipippiipmiippiipiiippippopipjppiiiipiikippipiiipiiippppippio"
        + "ipppppipijppipipipijopkpipipipipiiippjipippppoipippippipiiipiijp"
        + "iioppiipipppnpipiijoiiiniiiipiippiipipipijippnippklpipiopipippjp"
        + "ppjjppipnpiipiipioiipjipipipoiippiipipippipipiippipjmijpiippipjp",
    )
    write_file(
      "s/6000.bits",
      "NzivQzGjdjfZjTkTJRAYwCSdrvhCJghNANcdApuFogWBjLXYTGXwyENGCzuEFCgE"
        + "GuimSKEgnkurQLPnKYsuzRczQPYOtzayUfvByOwHASMUgAIwcAwoVGVJLlmeVjjS",
    )
    report = """
      Wear 6000: 1,024 cells, 12 guessed wrong

      One bit of confidence, fitted to 176 bytes
        readings  guess  confidence  log odds
           0-107      1           1      5.27
         108-109      1           0      0.23
         110-110      0           0      1.82
         111-255      0           1      5.80

        allowance  bits lost   share  pages cut  at table's odds
              128    46459.9  100.0%        1/1         495065.9
              130    46459.9  100.0%        1/1         495065.9
              132    45525.6   98.0%        1/1         432101.9
              136    43406.5   93.4%        1/1         324281.6
              144    34105.7   73.4%        1/1         112755.1
              160     9389.4   20.2%        0/1           9657.8
            * 176     9389.4   20.2%        0/1           9657.8
              192     9389.4   20.2%        0/1           9657.8
         no limit     9389.4   20.2%        0/1           9657.8

      Two bits of confidence, fitted to 176 bytes
        readings  guess  confidence  log odds
             0-0      1           3      5.27
             1-1      1           2      5.27
           2-107      1           1      5.27
         108-109      1           0      0.23
         110-110      0           0      1.82
         111-253      0           1      5.80
         254-254      0           2      5.80
         255-255      0           3      5.80

        allowance  bits lost   share  pages cut  at table's odds
              128    46459.9  100.0%        1/1         495065.9
              130    46459.9  100.0%        1/1         495065.9
              132    45525.6   98.0%        1/1         432101.9
              136    43406.5   93.4%        1/1         324281.6
              144    34105.7   73.4%        1/1         112755.1
              160     9389.4   20.2%        0/1           9657.8
            * 176     9389.4   20.2%        0/1           9657.8
              192     9389.4   20.2%        0/1           9657.8
         no limit     9389.4   20.2%        0/1           9657.8

      """

    expect run_command("train s --page-bytes 128 --allowance 176 --fit --out coder.json")
      == CommandResult { stdout: legend + report }
    expect run_command("check coder.json s") == CommandResult {
      stdout: legend + only_size(report, 2).replace(", fitted to 176 bytes", ""),
    }
  })
}

test "--fit chooses for each size of table by itself" with scenarios {
  with_tool(() => {
    write_file(
      "s/3000.readings",
      "piipipjpiipoipjpipimiiioppjpipioipoipiipijipiiippippjjipipjppjko"
        + "ppiipiipiinpppipipppipjpippoinjpiipppoipiiiipiipiiiipiipippjjoio"
        + "jippniipiipipilppiijpiiponjpijioipiipoippiipppiooiiipiipipipliip"
        + "ppijppipipipppipkpjipiioopikppippnpippipiiipkpjopkipkiippijpiijo"
        + "ppipinipiipipiioiippjljppipiipipipppijkpppiipiippopipljpiiipipio"
        + "pipkppipiiiippjpjoppiiipppppipipioikpiipppiipiippoippjkpiijoopio"
        + "ppppipinpppjijipiijpppipjoipppipiiipppippiopjiippippnijopipiipip"
        + "jpipiiippjppiiipjiiipiippjpipiioipiippippipjppioppipkiippnplppip"
        + "nijljiipiiooipipjppjipiojpppjpipppiippipppinjiipiikjppippoiooiip"
        + "opmoiijpoopjipippiipppipijonpiimppiipijpiojippipiipjpojpppioppil"
        + "imppppipipjppiipipopipippippppipioipipipippjpiimpiijpiikpilpiiip"
        + "piipppipppiippjpipijopjpipippjipjippipinpkpiipjpiipiopipppiippio"
        + "plopiiipiipoiiippppjijipijipioipipjopiioppipijipiiipppjppipimoip"
        + "jmpnoiippippijipipipjpioppjipijpkopilpipppiippipipipiojpiiinjpip"
        + "pppjkiippjipiiippippipjoipijopjolipipkipipipijipiipoiiipiiipjiip"
        + "jpiippipiikippjppiipjpipiiipiiippjpkiiioipmpipjoipniijiopijippip",
    )
    write_file(
      "s/3000.bits",
      "VSuTiwrelCQQCooYckntMFnuLEmLHWvvTksZqlhWJOqPmldGPxGEGrbZurojMJtH"
        + "wSYPLtOdtXFclMKDCeQBUinvFLMeSZKLpsxWetGJcRUlILUWxvRMkuswMOVwzUyN",
    )
    report = """
      Wear 3000: 1,024 cells, 12 guessed wrong

      One bit of confidence
        readings  guess  confidence  log odds
           0-107      1           1      4.95
         108-109      1           0      0.30
         110-110      0           0      2.33
         111-255      0           1      6.88

        allowance  bits lost   share  pages cut  at table's odds
              128    42933.1  100.0%        1/1         437037.8
              130    42933.1  100.0%        1/1         437037.8
              132    42493.4   99.0%        1/1         410686.4
              136    40422.6   94.2%        1/1         310022.6
              144    30430.0   70.9%        1/1          98701.1
              160     7022.6   16.4%        0/1           7893.9
            * 176     7022.6   16.4%        0/1           7893.9
              192     7022.6   16.4%        0/1           7893.9
         no limit     7022.6   16.4%        0/1           7893.9

      Two bits of confidence, fitted to 176 bytes
        readings  guess  confidence  log odds
             0-0      1           3      4.95
             1-1      1           2      4.95
           2-107      1           1      4.95
         108-109      1           0      0.30
         110-110      0           0      2.33
         111-253      0           1      6.88
         254-254      0           2      6.88
         255-255      0           3      6.88

        allowance  bits lost   share  pages cut  at table's odds
              128    42933.1  100.0%        1/1         437037.8
              130    42933.1  100.0%        1/1         437037.8
              132    42493.4   99.0%        1/1         410686.4
              136    40422.6   94.2%        1/1         310022.6
              144    30430.0   70.9%        1/1          98701.1
              160     7022.6   16.4%        0/1           7893.9
            * 176     7022.6   16.4%        0/1           7893.9
              192     7022.6   16.4%        0/1           7893.9
         no limit     7022.6   16.4%        0/1           7893.9

      """

    expect run_command("train s --page-bytes 128 --allowance 176 --fit --confidence-bits 1")
      == CommandResult { stdout: legend + report }
  })
}

test "with no room for detail, --fit chooses the widest tables" with scenarios {
  with_tool(() => {
    write_file(
      "s/10000.readings",
      "iiknpnipipipioipjjppinimpipimiippiippjippiipjiipppopikipppjipiip"
        + "ppopliippjpppjippipiipioiioipiippjikipkpjppijplppippipippkpipoil"
        + "kioipiknpoipipjppijppiippiopppipioiippiniiippiiopkiiopjpikijppjp"
        + "ppkppjipppipjpipplpipiippiiilpipipiippiniipomiipipopjiippjipikip"
        + "oioiipippiipipipjoipipipippiiiippjppniioiiminojpiiopojiopiiopoip"
        + "piipp ipiikpiilpiipoiiipippplpippjpi iipppipppipppppiiipiiinpoip"
        + "iiipiiipiipimiiopiipipjnmiipipippipiiiippjioiijppjopiiippjpiipip"
        + "pkipppkppipiijinippopiippnioiiiopopimpipijpoiiippjpipoionpjnppin",
    )
    write_file("s/10000.bits", "GUSjfvplpbZkVYRJkTfBMgNODTjNMcqvZVUybOcFfwsQjDpGwkVWzvrZFzatHsJE")
    report = """
      Wear 10000: 512 cells, 8 guessed wrong

      One bit of confidence, fitted to 64 bytes
        readings  guess  confidence  log odds
             0-0      1           1      3.81
           1-108      1           0      3.81
         109-254      0           0      4.29
         255-255      0           1      4.29

        allowance  bits lost   share  pages cut  at table's odds
             * 64    54709.1  100.0%        0/1          54880.0
               65    54709.1  100.0%        0/1          54880.0
               66    54709.1  100.0%        0/1          54880.0
               68    54709.1  100.0%        0/1          54880.0
               72    54709.1  100.0%        0/1          54880.0
               80    54709.1  100.0%        0/1          54880.0
               96    54709.1  100.0%        0/1          54880.0
         no limit    54709.1  100.0%        0/1          54880.0

      Two bits of confidence, fitted to 64 bytes
        readings  guess  confidence  log odds
             0-0      1           3      3.81
             1-1      1           2      3.81
             2-2      1           1      3.81
           3-108      1           0      3.81
         109-252      0           0      4.29
         253-253      0           1      4.29
         254-254      0           2      4.29
         255-255      0           3      4.29

        allowance  bits lost   share  pages cut  at table's odds
             * 64    54709.1  100.0%        0/1          54880.0
               65    54709.1  100.0%        0/1          54880.0
               66    54709.1  100.0%        0/1          54880.0
               68    54709.1  100.0%        0/1          54880.0
               72    54709.1  100.0%        0/1          54880.0
               80    54709.1  100.0%        0/1          54880.0
               96    54709.1  100.0%        0/1          54880.0
         no limit    54709.1  100.0%        0/1          54880.0

      """

    expect run_command("train s --page-bytes 64 --allowance 64 --fit")
      == CommandResult { stdout: legend + report }
  })
}
