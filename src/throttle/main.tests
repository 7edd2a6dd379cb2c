// These tests run the real main on a simulated machine.
import server/scenarios { CommandResult, run_command, start_command }

const call = "# A short call.\r\n0 request camera ann\r\n\r\n40 keyframe camera"
const call_report = """
  0 upstream camera
  40 answered camera ann, waited 40 ms
  total: 1 received, 1 answered, 0 dropped, 0 carried, 0 repeated, 1 upstream

  """

fn with_tool(scene: fn()) {
  scenarios.run(main, autostart: false, files: [("call", call)], scene)
}

test "a trace comes from a file or from standard input" with scenarios {
  with_tool(() => {
    expect run_command("--interval 100 call") == CommandResult { stdout: call_report }
    expect run_command("-i 100", input: call) == CommandResult { stdout: call_report }
    expect run_command("-i 100 -", input: call) == CommandResult { stdout: call_report }
  })
}

test "a bad line stops the replay with its number, and no totals" with scenarios {
  with_tool(() => {
    expect run_command("-i 100", input: "5 request camera ann\n\n4 keyframe camera\n")
      == CommandResult {
        exit_code: 1,
        stdout: "5 upstream camera\n",
        stderr: "throttle: line 3: the time is earlier than the one before it\n",
      }

    expect run_command("-i 100", input: "soon leave ann\n") == CommandResult {
      exit_code: 1,
      stderr: "throttle: line 1: expected a time in whole milliseconds, from 0 to 10^14\n",
    }
  })
}

test "a trace whose lines end in CR alone isn't taken for one long comment" with scenarios {
  with_tool(() => {
    expect run_command("-i 100", input: "# A short call.\r0 request camera ann\r")
      == CommandResult {
        exit_code: 1,
        stderr: "throttle: line 1: lines have to end with LF or CR LF, and not CR alone\n",
      }
  })
}

type LineKind = request | comment | blank

table LineEnding | text: Str {
  lf             | "\n"
  cr_lf          | "\r\n"
  cr             | "\r"
}

// The replay's proofs start from the entries, so this checks that none goes missing before then.
test "every request is counted, or else the trace is refused" (
  lines: List<(LineKind, LineEnding)>,
  has_last_ending: Bool,
) with scenarios {
  var input = ""
  for number, (kind, ending) in lines {
    input += match kind {
      :request => "{number} request camera {number}"
      :comment => "# {number} request camera {number}"
      :blank => " "
    }

    if has_last_ending or number < lines.size - 1 { input += ending.text }
  }

  requests = lines.count(((kind, _)) => kind == :request)
  has_lone_cr = lines.any(((_, ending)) => ending == :cr)
  with_tool(() => {
    result = run_command("-i 100", input: input)
    if has_lone_cr and result.exit_code == 1 {
      expect not result.stdout.contains("total:")
    } else {
      expect result.exit_code == 0 and result.stdout.contains("total: {requests} received")
    }
  })
}

test "a missing file or a bad interval exits with 2" with scenarios {
  with_tool(() => {
    expect run_command("-i 100 x")
      == CommandResult { exit_code: 2, stderr: "throttle: \"x\": no such file or folder\n" }
    for arguments in ["call", "-i 0 call", "-i -5 call", "-i 100000000000001 call"] {
      result = run_command(arguments)
      expect result.exit_code == 2 and result.stdout == "" and result.stderr.contains("interval")
    }
  })
}

test "a bad stall setting exits with 2, and says why" with scenarios {
  with_tool(() => {
    for (settings, reason) in [
      ("--stall-after 0", "--stall-after"),
      ("--stall-after 1000001", "--stall-after"),
      ("--stall-after 2 --max-interval 99", "--max-interval can't be less than --interval"),
      ("--stall-after 2 --max-interval 100000000000001", "--max-interval"),
      ("--max-interval 500", "--max-interval needs --stall-after"),
      ("--max-interval 100", "--max-interval needs --stall-after"),
    ] {
      result = run_command("-i 100 {settings} call")
      expect result.exit_code == 2 and result.stdout == "" and result.stderr.contains(reason)
    }
  })
}

test "stall settings at their limits are accepted" with scenarios {
  with_tool(() => {
    for settings in ["1 --max-interval 100", "1000000 --max-interval 100000000000000"] {
      expect run_command("-i 100 --stall-after {settings} call")
        == CommandResult { stdout: "{call_report.trim()}, 0 stalled\n" }
    }
  })
}

test "a bad line leaves a stall with no unresolved line" with scenarios {
  with_tool(() => {
    result = run_command("-i 100 --stall-after 1", input: "0 request cam ann\n150 leave bob\n?\n")
    expect result.exit_code == 1
    expect result.stdout == "0 upstream cam\n100 stalled cam, 1 waiting\n100 upstream cam\n"
  })
}

test "a reader that goes away ends the tool with 141" with scenarios {
  with_tool(() => {
    process = start_command("-i 100 call")
    process.close_output()
    expect process.wait_for_exit(1m) == 141
  })
}
