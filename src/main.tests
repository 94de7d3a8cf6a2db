// The helpers that run the real main on a simulated machine. The tests that use them are in
// src/tests/, which has a file for each subject.
import server/scenarios { CommandResult, run_command }
import ./pipeline { Settings }

pub const survey_line = "0,100,0,0,0,0,0\n1000,200,0,0,0,2,3\n2000,300,90,10,60,0,0\n"
pub const filtered_line = """
  0,100.000,100.000,invalid
  1000,194.000,147.000,invalid
  2000,337.929,265.965,valid

  """

pub fn with_tool(scene: fn()) {
  scenarios.run(main, autostart: false, files: [("line.csv", survey_line)], scene)
}

// Runs the loop without main, so that a test can put faults in its ports.
pub fn run_on(path: Path?) -> (u8, Counts) {
  var input = Input.open(path)
  var pipeline = Pipeline(Settings { length: 2, rate: 1, max_gap_ms: 2000, gain: 1.0 })
  (run(edit input, edit pipeline), pipeline.counts)
}

test "a file and standard input give the same records" with scenarios {
  expected = CommandResult {
    stdout: filtered_line,
    stderr: "gravfilter: records=3 gaps=0 invalid=2 rejected=0\n",
  }

  with_tool(() => {
    expect run_command("--length 2 --rate 1 line.csv") == expected
    expect run_command("-n 2 -r 1", input: survey_line) == expected
    expect run_command("-n 2 -r 1 -", input: survey_line.replace("\n", "\r\n")) == expected
  })
}
