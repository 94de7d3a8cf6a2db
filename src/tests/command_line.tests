// The options and the file that the command line names.
import server/scenarios { CommandResult, run_command }
import ../main { survey_line, with_tool }

test "the gain and the longest gap can be set" with scenarios {
  with_tool(() => {
    input = "0,100,0,0,0,2,3\n1000,100,0,0,0,0,0\n2501,100,0,0,0,0,0\n"
    expect run_command("-n 2 -r 1 --cross-coupling -5 --max-gap 1.5s", input: input)
      == CommandResult {
        stdout: "0,130.000,130.000,invalid\n1000,100.000,115.000,invalid\n"
          + "2501,100.000,100.000,invalid\n",
        stderr: "gravfilter: records=3 gaps=1 invalid=3 rejected=0\n",
      }
  })
}

test "a wrong setting or a missing file stops it before it starts" with scenarios {
  (arguments, complaint) = each(
    ("-r 1", "--length is needed"),
    ("-n 0 -r 1", "--length must be"),
    ("-n 2 -r 0", "--rate must be"),
    ("-n 2 -r 1 -g 2001ms", "--max-gap is longer than the filter"),
    ("-n 2 -r 1 -g 999ms", "--max-gap is shorter than the time between samples"),
    ("-n 2 -r 1 other.csv", "no such file"),
  )

  with_tool(() => {
    outcome = run_command(arguments, input: survey_line)
    expect outcome.exit_code == 2 and outcome.stdout == "" and outcome.stderr.contains(complaint)
  })
}

test "a run that can't start says why in one line, and has no summary" with scenarios {
  (arguments, complaint) = each(
    (
      "-g 2001ms",
      "--max-gap is longer than the filter, which lasts --length / --rate seconds (see --help)",
    ),
    ("missing.csv", `"missing.csv": no such file or folder`),
  )

  with_tool(() => {
    expect run_command("-n 2 -r 1 {arguments}", input: "0,100,0,0,0,0,0\n")
      == CommandResult { exit_code: 2, stderr: "gravfilter: {complaint}\n" }
  })
}
