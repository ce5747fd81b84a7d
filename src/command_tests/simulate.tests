// Tests `simulate`.

import server/scenarios { CommandResult, read_file_bytes, run_command, write_file }
import ../fixtures/stage_files { write_cramped_stage }
import ../main { refusal, with_tool }
import ../simulation

test "simulate writes a pair of files for each stage" with scenarios {
  with_tool(() => {
    expect run_command("simulate s --bytes 2 --seed 7 --wear 5 --wear 9 --wear 5")
      == CommandResult {}
    samples = simulation.simulate(9, 2, 7)
    expect read_file_bytes("s/9.readings") == samples.readings
    expect read_file_bytes("s/9.bits") == samples.written
    expect read_file_bytes("s/5.readings")?.size == 16
    expect read_file_bytes("s/1000.readings") is none
  })
}

test "simulate writes nothing if it would replace a sample" with scenarios {
  with_tool(() => {
    write_file("s/3000.bits", "mine")
    expect run_command("simulate s --bytes 2") == refusal(2, `"s/3000.bits": it already exists`)
    expect read_file_bytes("s/3000.bits") == "mine".bytes
    expect read_file_bytes("s/1000.readings") is none
  })
}

test "simulate writes none of the stages that are named if a later one exists" with scenarios {
  with_tool(() => {
    write_cramped_stage("7")
    expect run_command("simulate s --wear 5 --wear 7 --bytes 4")
      == refusal(2, `"s/7.readings": it already exists`)
    expect read_file_bytes("s/5.readings") is none and read_file_bytes("s/5.bits") is none
  })
}
