// The values in a record.
import server/scenarios { CommandResult, run_command }
import ../main { with_tool }
import ../pipeline { Settings }
import ./helpers { run, two_samples }

test "a spike comes out as a bell that's as long as the filter" with scenarios {
  readings = [0, 0, 0, 0, 0, 160, 0, 0, 0, 0, 0]
  input = List.filled_by(readings.size, at => "{1000 * at},{readings[at]},0,0,0,0,0\n").join("")
  with_tool(() => {
    expect run_command("--length 5 --rate 1", input: input) == CommandResult {
      stdout: """
        0,0.000,0.000,invalid
        1000,0.000,0.000,invalid
        2000,0.000,0.000,invalid
        3000,0.000,0.000,invalid
        4000,0.000,0.000,invalid
        5000,160.000,10.000,valid
        6000,0.000,40.000,valid
        7000,0.000,60.000,valid
        8000,0.000,40.000,valid
        9000,0.000,10.000,valid
        10000,0.000,0.000,valid

        """,
      stderr: "gravfilter: records=11 gaps=0 invalid=5 rejected=0\n",
    }
  })
}

test "a half in the fourth place rounds away from zero, and zero has no sign" with scenarios {
  input = """
    0,1.0005,0,0,0,0,0
    1000,-1.0005,0,0,0,0,0
    2000,-0.0004,0,0,0,0,0
    3000,0.9995,0,0,0,0,0
    4000,1.000499,0,0,0,0,0

    """
  with_tool(() => {
    expect run_command("-n 1 -r 1", input: input) == CommandResult {
      stdout: """
        0,1.001,1.001,invalid
        1000,-1.001,-1.001,valid
        2000,0.000,0.000,valid
        3000,1.000,1.000,valid
        4000,1.000,1.000,valid

        """,
      stderr: "gravfilter: records=5 gaps=0 invalid=1 rejected=0\n",
    }
  })
}

test "the largest fields and gain stay in range" {
  line = "1,{each(-1e7, 1e7)},{each(90, 270)},1000,0,100,{each(-100, 100)}\n"
  expect run(Settings { ..two_samples, gain: 1000.0 }, line).counts.records == 1
}
