// These tests run the real main on a simulated machine, and are grouped by subject.
import server/scenarios { CommandResult, run_command, start_command }

// Runs the command on a trace, which has to give the same result from a file and from standard
// input.
fn run_on(input: [u8], options: Str = "-i 100") -> CommandResult {
  var result = CommandResult {}
  scenarios.run(main, autostart: false, files: [("trace", input)], () => {
    result = run_command("{options} trace")
    expect run_command(options, input) == result
  })

  result
}

// ---- Options, input and output ----

const call = "# A short call.\r\n0 request camera ann\r\n\r\n40 keyframe camera\r\n"
const call_report = """
  0 upstream camera
  40 answered camera ann, waited 40 ms
  total: 1 received, 1 answered, 0 dropped, 0 carried, 0 repeated, 1 upstream

  """

test "a trace comes from a file or from standard input" with scenarios {
  expect run_on(call, "--interval 100") == CommandResult { stdout: call_report }
  scenarios.run(main, autostart: false, () => {
    expect run_command("-i 100 -", input: call) == CommandResult { stdout: call_report }
  })
}

test "a missing file or a bad interval exits with 2" with scenarios {
  scenarios.run(main, autostart: false, () => {
    expect run_command("-i 100 x")
      == CommandResult { exit_code: 2, stderr: "throttle: \"x\": no such file or folder\n" }
  })

  for options in ["", "-i 0", "-i -5", "-i 100000000000001"] {
    result = run_on(call, options)
    expect result.exit_code == 2 and result.stdout == "" and result.stderr.contains("interval")
  }
}

test "an interval that's out of range is told the range" with scenarios {
  expect run_on(call, "-i 0").stderr
    == "throttle: --interval must be 1 to 100000000000000 (see --help)\n"
}

test "a bad stall setting exits with 2, and says why" with scenarios {
  for (settings, reason) in [
    ("--stall-after 0", "--stall-after"),
    ("--stall-after 1000001", "--stall-after"),
    ("--stall-after 2 --max-interval 99", "--max-interval can't be less than --interval"),
    ("--stall-after 2 --max-interval 100000000000001", "--max-interval"),
    ("--max-interval 500", "--max-interval needs --stall-after"),
    ("--max-interval 100", "--max-interval needs --stall-after"),
  ] {
    result = run_on(call, "-i 100 {settings}")
    expect result.exit_code == 2 and result.stdout == "" and result.stderr.contains(reason)
  }
}

test "stall settings at their limits are accepted" with scenarios {
  for settings in ["1 --max-interval 100", "1000000 --max-interval 100000000000000"] {
    expect run_on(call, "-i 100 --stall-after {settings}")
      == CommandResult { stdout: "{call_report.trim()}, 0 stalled\n" }
  }
}

test "a reader that goes away ends the tool with 141" with scenarios {
  scenarios.run(main, autostart: false, files: [("call", call)], () => {
    process = start_command("-i 100 call")
    process.close_output()
    expect process.wait_for_exit(1m) == 141
  })
}

// ---- Names and times ----

test "equal waits go in byte order of name" with scenarios {
  input = "0 request cam v9\n0 request cam v10\n0 request cam é\n0 request cam Zed\n"
    + "1 request cam Al\n7 keyframe cam\n"
  stdout = """
    0 upstream cam
    7 answered cam Zed, waited 7 ms
    7 answered cam v10, waited 7 ms
    7 answered cam v9, waited 7 ms
    7 answered cam é, waited 7 ms
    7 answered cam Al, waited 6 ms
    total: 5 received, 5 answered, 0 dropped, 0 carried, 0 repeated, 1 upstream

    """
  expect run_on(input) == CommandResult { stdout }
}

test "a time may have leading zeros, a name may be an event's word, and capitals make another name"
    with scenarios {
  input = "007 request request keyframe\n10 keyframe Request\n020 leave keyframe\n"
  stdout = """
    7 upstream request
    20 dropped request keyframe, waited 13 ms
    total: 1 received, 0 answered, 1 dropped, 0 carried, 0 repeated, 1 upstream

    """
  expect run_on(input) == CommandResult { stdout }
}

test "a byte-order mark at the start, a comment's spaces and a name's joiners are fine"
    with scenarios {
  input = "\u{FEFF}# a\u{A0}call\n0 request cam a\u{200C}b\n5 request cam c\u{200D}d\n"
    + "9 keyframe cam\n"
  stdout = """
    0 upstream cam
    9 answered cam a\u{200C}b, waited 9 ms
    9 answered cam c\u{200D}d, waited 4 ms
    total: 2 received, 2 answered, 0 dropped, 0 carried, 0 repeated, 1 upstream

    """
  expect run_on(input) == CommandResult { stdout }
}

// ---- Stalls ----

test "the gap doubles up to the maximum, and new asks don't shorten it" with scenarios {
  input = "0 request cam ann\n450 request cam bob\n460 request cam ann\n1500 keyframe cam\n"
    + "1510 request cam cy\n"
  stdout = """
    0 upstream cam
    100 upstream cam
    200 stalled cam, 1 waiting
    200 upstream cam
    400 upstream cam
    800 upstream cam
    1300 upstream cam
    1500 answered cam ann, waited 1500 ms, asked 2 times
    1500 answered cam bob, waited 1050 ms
    1500 recovered cam, stalled 1300 ms
    1510 upstream cam
    1510 carried cam cy, waited 0 ms, rides upstream at 1610
    total: 3 received, 2 answered, 0 dropped, 1 carried, 1 repeated, 7 upstream, 1 stalled

    """
  expect run_on(input, "-i 100 --stall-after 2 --max-interval 500") == CommandResult { stdout }
}

test "a recovery shrinks the gap to one interval, and starts the count again" with scenarios {
  input = "0 request cam ann\n420 keyframe cam\n430 request cam bob\n550 request cam cy\n"
    + "650 keyframe cam\n"
  stdout = """
    0 upstream cam
    100 upstream cam
    200 stalled cam, 1 waiting
    200 upstream cam
    400 upstream cam
    420 answered cam ann, waited 420 ms
    420 recovered cam, stalled 220 ms
    500 upstream cam
    600 upstream cam
    650 answered cam bob, waited 220 ms
    650 answered cam cy, waited 100 ms
    total: 3 received, 3 answered, 0 dropped, 0 carried, 0 repeated, 6 upstream, 1 stalled

    """
  expect run_on(input, "-i 100 --stall-after 2 --max-interval 500") == CommandResult { stdout }
}

test "the count starts again when nobody waits, and a keyframe at an interval's end is late"
    with scenarios {
  input = "0 request cam ann\n150 leave ann\n160 request cam bob\n400 keyframe cam\n"
  stdout = """
    0 upstream cam
    100 upstream cam
    150 dropped cam ann, waited 150 ms
    200 upstream cam
    300 upstream cam
    400 stalled cam, 1 waiting
    400 upstream cam
    400 answered cam bob, waited 240 ms
    400 recovered cam, stalled 0 ms
    total: 2 received, 1 answered, 1 dropped, 0 carried, 0 repeated, 5 upstream, 1 stalled

    """
  expect run_on(input, "-i 100 --stall-after 2 --max-interval 500") == CommandResult { stdout }
}

test "one departure ends two stalls and leaves a third" with scenarios {
  input = "0 request b ann\n0 request a ann\n0 request c ann\n10 request c bob\n150 leave ann\n"
    + "160 request a cy\n250 keyframe a\n"
  stdout = """
    0 upstream b
    0 upstream a
    0 upstream c
    100 stalled b, 1 waiting
    100 upstream b
    100 stalled a, 1 waiting
    100 upstream a
    100 stalled c, 2 waiting
    100 upstream c
    150 dropped a ann, waited 150 ms
    150 dropped b ann, waited 150 ms
    150 dropped c ann, waited 150 ms
    150 deserted a, stalled 50 ms
    150 deserted b, stalled 50 ms
    200 upstream a
    250 answered a cy, waited 90 ms
    250 carried c bob, waited 240 ms, rides upstream at 300
    250 unresolved c, stalled 150 ms
    total: 5 received, 1 answered, 3 dropped, 1 carried, 0 repeated, 7 upstream, 3 stalled

    """
  expect run_on(input, "-i 100 --stall-after 1 --max-interval 500") == CommandResult { stdout }
}

test "gaps of different lengths end together" with scenarios {
  input = "0 request z ann\n200 request a bob\n350 keyframe other\n"
  stdout = """
    0 upstream z
    100 stalled z, 1 waiting
    100 upstream z
    200 upstream a
    300 upstream z
    300 stalled a, 1 waiting
    300 upstream a
    350 carried z ann, waited 350 ms, rides upstream at 700
    350 carried a bob, waited 150 ms, rides upstream at 500
    350 unresolved a, stalled 50 ms
    350 unresolved z, stalled 250 ms
    total: 2 received, 0 answered, 0 dropped, 2 carried, 0 repeated, 5 upstream, 2 stalled

    """
  expect run_on(input, "-i 100 --stall-after 1 --max-interval 500") == CommandResult { stdout }
}

test "without a maximum, a stall is reported and nothing backs off" with scenarios {
  input = "0 request cam ann\n350 keyframe cam\n"
  stdout = """
    0 upstream cam
    100 stalled cam, 1 waiting
    100 upstream cam
    200 upstream cam
    300 upstream cam
    350 answered cam ann, waited 350 ms
    350 recovered cam, stalled 250 ms
    total: 1 received, 1 answered, 0 dropped, 0 carried, 0 repeated, 4 upstream, 1 stalled

    """
  expect run_on(input, "-i 100 --stall-after 1") == CommandResult { stdout }
}

// ---- Reconnects ----

test "after a reconnect, a viewer doesn't wait for the gap's end" with scenarios {
  input = "0 request cam ann\n1000 reconnect cam\n1080 keyframe cam\n"
  stdout = """
    0 upstream cam
    100 upstream cam
    200 stalled cam, 1 waiting
    200 upstream cam
    400 upstream cam
    800 upstream cam
    1000 upstream cam
    1080 answered cam ann, waited 1080 ms
    1080 recovered cam, stalled 880 ms
    total: 1 received, 1 answered, 0 dropped, 0 carried, 0 repeated, 6 upstream, 1 stalled

    """
  expect run_on(input, "-i 100 --stall-after 2 --max-interval 1000") == CommandResult { stdout }
}

test "a reconnect starts the back-off over within the same stall" with scenarios {
  input = "0 request cam ann\n1000 reconnect cam\n1700 request cam bob\n"
  stdout = """
    0 upstream cam
    100 upstream cam
    200 stalled cam, 1 waiting
    200 upstream cam
    400 upstream cam
    800 upstream cam
    1000 upstream cam
    1200 upstream cam
    1600 upstream cam
    1700 carried cam ann, waited 1700 ms, rides upstream at 2400
    1700 carried cam bob, waited 0 ms, rides upstream at 2400
    1700 unresolved cam, stalled 1500 ms
    total: 2 received, 0 answered, 0 dropped, 2 carried, 0 repeated, 8 upstream, 1 stalled

    """
  expect run_on(input, "-i 100 --stall-after 2 --max-interval 1000") == CommandResult { stdout }
}

test "one of two stalled streams reconnects twice, the second time on the last line"
    with scenarios {
  input = "0 request a ann\n0 request b ann\n10 request b bob\n450 reconnect b\n600 reconnect b\n"
  stdout = """
    0 upstream a
    0 upstream b
    100 stalled a, 1 waiting
    100 upstream a
    100 stalled b, 2 waiting
    100 upstream b
    300 upstream a
    300 upstream b
    450 upstream b
    600 upstream b
    600 carried a ann, waited 600 ms, rides upstream at 700
    600 carried b ann, waited 600 ms, rides upstream at 800
    600 carried b bob, waited 590 ms, rides upstream at 800
    600 unresolved a, stalled 500 ms
    600 unresolved b, stalled 500 ms
    total: 3 received, 0 answered, 0 dropped, 3 carried, 0 repeated, 8 upstream, 2 stalled

    """
  expect run_on(input, "-i 100 --stall-after 1 --max-interval 1000") == CommandResult { stdout }
}

test "a reconnect that nobody waits for sends nothing" with scenarios {
  input = "0 request cam ann\n50 keyframe cam\n300 reconnect cam\n310 reconnect screen\n"
    + "320 request cam bob\n"
  stdout = """
    0 upstream cam
    50 answered cam ann, waited 50 ms
    320 upstream cam
    320 carried cam bob, waited 0 ms, rides upstream at 420
    total: 2 received, 1 answered, 0 dropped, 1 carried, 0 repeated, 2 upstream

    """
  expect run_on(input) == CommandResult { stdout }
}

test "a sender that keeps reconnecting is asked once an interval, and still stalls" with scenarios {
  var input = "0 request cam ann\n"
  for ms in 0..=400 by 50 { input += "{ms} reconnect cam\n" }
  stdout = """
    0 upstream cam
    100 upstream cam
    200 stalled cam, 1 waiting
    200 upstream cam
    300 upstream cam
    400 upstream cam
    400 carried cam ann, waited 400 ms, rides upstream at 500
    400 unresolved cam, stalled 200 ms
    total: 1 received, 0 answered, 0 dropped, 1 carried, 0 repeated, 5 upstream, 1 stalled

    """
  expect run_on(input, "-i 100 --stall-after 2 --max-interval 1000") == CommandResult { stdout }
}

test "a keyframe comes while a reconnect's request is held, and the stream stalls again"
    with scenarios {
  input = "0 request cam ann\n350 reconnect cam\n380 keyframe cam\n390 request cam bob\n"
    + "520 keyframe cam\n"
  stdout = """
    0 upstream cam
    100 stalled cam, 1 waiting
    100 upstream cam
    300 upstream cam
    380 answered cam ann, waited 380 ms
    380 recovered cam, stalled 280 ms
    400 upstream cam
    500 stalled cam, 1 waiting
    500 upstream cam
    520 answered cam bob, waited 130 ms
    520 recovered cam, stalled 20 ms
    total: 2 received, 2 answered, 0 dropped, 0 carried, 0 repeated, 5 upstream, 2 stalled

    """
  expect run_on(input, "-i 100 --stall-after 1 --max-interval 1000") == CommandResult { stdout }
}

// ---- Bad lines ----

const forms = "`request STREAM VIEWER`, `keyframe STREAM`, `leave VIEWER` or `reconnect STREAM`"

test "a bad line stops the replay with its number, and no totals" with scenarios {
  expect run_on("5 request camera ann\n\n4 keyframe camera\n") == CommandResult {
    exit_code: 1,
    stdout: "5 upstream camera\n",
    stderr: "throttle: line 3: the time is earlier than the one before it\n",
  }

  expect run_on("soon leave ann\n") == CommandResult {
    exit_code: 1,
    stderr: "throttle: line 1: expected a time in whole milliseconds, from 0 to 10^14\n",
  }
}

test "a bad line leaves a stall with no unresolved line" with scenarios {
  result = run_on("0 request cam ann\n150 leave bob\n?\n", "-i 100 --stall-after 1")
  expect result.exit_code == 1
  expect result.stdout == "0 upstream cam\n100 stalled cam, 1 waiting\n100 upstream cam\n"
}

test "a reconnect with the wrong words or an earlier time is a bad line" with scenarios {
  for (input, problem) in [
    ("5 reconnect", "line 1: expected {forms} after the time"),
    ("5 reconnect cam ann", "line 1: expected {forms} after the time"),
    ("9 keyframe cam\n5 reconnect cam", "line 2: the time is earlier than the one before it"),
    ("9 reconnect cam\n5 keyframe cam", "line 2: the time is earlier than the one before it"),
  ] {
    expect run_on(input) == CommandResult { exit_code: 1, stderr: "throttle: {problem}\n" }
  }
}

test "a comment needn't be UTF-8, but an event has to be printable text" with scenarios {
  bad_lines: List<(List<u8>, Str)> = [
    (concat(["5 leave ann", [0xff]]), "the line isn't UTF-8"),
    (concat(["5 leave ann", [0x1b]]), "a name has a control character in it"),
    // Two traces were joined, and the second began with a byte-order mark.
    (concat(["\u{FEFF}5 leave ann"]), "expected a time in whole milliseconds, from 0 to 10^14"),
  ]
  for (line, problem) in bad_lines {
    expect run_on(concat(["# caf", [0xff], "\n0 request cam ann\n", line, "\n"])) == CommandResult {
      exit_code: 1,
      stdout: "0 upstream cam\n",
      stderr: "throttle: line 3: {problem}\n",
    }
  }
}

test "a name with a special space in it is a bad line" with scenarios {
  refused = CommandResult {
    exit_code: 1,
    stdout: "0 upstream cam\n",
    stderr: "throttle: line 2: a name has a special space in it, such as a no-break or zero-width one\n",
  }

  for line in [
    "5 keyframe cam\u{A0}",
    "5 keyframe cam\u{200B}",
    "5 leave \u{FEFF}ann",
    "5 request cam b\u{3000}ob",
    "5 reconnect c\u{2060}am",
  ] {
    expect run_on("0 request cam ann\n{line}\n") == refused
  }
}

test "a trace whose lines end in CR alone isn't taken for one long comment" with scenarios {
  expect run_on("# A short call.\r0 request camera ann\r") == CommandResult {
    exit_code: 1,
    stderr: "throttle: line 1: lines have to end with LF or CR LF, and not CR alone\n",
  }
}

// ---- Traces that are cut off ----

fn warning_for(line_number: Int) -> Text {
  "throttle: line {line_number}: warning: no line ending, so the trace may have been cut off\n"
}

test "a last event with no LF is replayed, with a warning" with scenarios {
  input = "0 request cam1 ann\n0 request cam12 bob\n50 keyframe cam1"
  stdout = """
    0 upstream cam1
    0 upstream cam12
    50 answered cam1 ann, waited 50 ms
    50 carried cam12 bob, waited 50 ms, rides upstream at 100
    total: 2 received, 1 answered, 0 dropped, 1 carried, 0 repeated, 2 upstream

    """
  for end in ["", "\r"] {
    expect run_on(input + end) == CommandResult { stdout, stderr: warning_for(3) }
  }

  for end in ["\n", "\r\n"] { expect run_on(input + end) == CommandResult { stdout } }
}

test "a cut-off trace still ends its stalls, and a low maximum caps the gap after a reconnect"
    with scenarios {
  input = "0 request cam ann\n360 reconnect cam\n600 leave bob"
  stdout = """
    0 upstream cam
    100 stalled cam, 1 waiting
    100 upstream cam
    250 upstream cam
    360 upstream cam
    510 upstream cam
    600 carried cam ann, waited 600 ms, rides upstream at 660
    600 unresolved cam, stalled 500 ms
    total: 1 received, 0 answered, 0 dropped, 1 carried, 0 repeated, 5 upstream, 1 stalled

    """
  expect run_on(input, "-i 100 --stall-after 1 --max-interval 150")
    == CommandResult { stdout, stderr: warning_for(3) }
}

test "there's no warning if the last line isn't an event, or is refused" with scenarios {
  expect run_on("") == CommandResult {
    stdout: "total: 0 received, 0 answered, 0 dropped, 0 carried, 0 repeated, 0 upstream\n",
  }

  stdout = """
    0 upstream cam
    0 carried cam ann, waited 0 ms, rides upstream at 100
    total: 1 received, 0 answered, 0 dropped, 1 carried, 0 repeated, 1 upstream

    """
  for last_line in ["# the en", "  "] {
    expect run_on("0 request cam ann\n{last_line}") == CommandResult { stdout }
  }

  expect run_on("0 request cam ann\n50 keyfr") == CommandResult {
    exit_code: 1,
    stdout: "0 upstream cam\n",
    stderr: "throttle: line 2: expected {forms} after the time\n",
  }
}

// ---- Drawn traces ----

// N stands for a number. Each event is still one when its last name is cut short.
table LineKind | pattern: Str             | is_event: Bool {
  request      | "N request cam12 bobN"   | true
  keyframe     | "N keyframe cam12"       | true
  leave        | "N leave bob0 "          | true
  reconnect    | "N reconnect cam12"      | true
  comment      | "# N request cam12 bobN" | false
  spaces       | " \t"                    | false
  empty        | ""                       | false
}

// Numbering a trace's lines in order gives each request a later time, and a viewer of its own.
fn LineKind.text(self, number: Int) -> Text { @pattern.replace("N", "{number}") }

type FewLines = List<LineKind> where it.size <= 4

table LineEnding | text: Str {
  lf             | "\n"
  cr_lf          | "\r\n"
  cr             | "\r"
}

// The replay's proofs start from the entries, so this checks that none goes missing before then.
test "every request is counted, or else the trace is refused" (
  lines: List<(LineKind, LineEnding)>,
  has_last_ending: Bool,
) with scenarios {
  var input = ""
  for number, (kind, ending) in lines {
    input += kind.text(number)
    if has_last_ending or number < lines.size - 1 { input += ending.text }
  }

  requests = lines.count(((kind, _)) => kind == :request)
  has_lone_cr = lines.any(((_, ending)) => ending == :cr)
  result = run_on(input)
  if has_lone_cr and result.exit_code == 1 {
    expect not result.stdout.contains("total:")
  } else {
    expect result.exit_code == 0 and result.stdout.contains("total: {requests} received")
  }
}

test "wherever a line is cut, the report is that of the whole lines, or something is said" (
  has_byte_order_mark: Bool,
  whole: FewLines,
  last: LineKind,
  has_cr: Bool,
) with scenarios {
  ending = if has_cr { "\r\n" } else { "\n" }
  var start = if has_byte_order_mark { "\u{FEFF}" } else { "" }
  for number, kind in whole { start += "{kind.text(number)}{ending}" }
  last_line = "{last.text(whole.size)}{ending}"

  of_whole_lines = run_on(start)
  expect of_whole_lines.exit_code == 0 and of_whole_lines.stderr == ""
  expect run_on(start + last_line).stderr == ""
  for size in 1..last_line.size {
    input = start + last_line.first_bytes(size)
    result = run_on(input)
    if result.stderr == "" { expect result == of_whole_lines }

    // The warning is all that a missing LF changes.
    ended = run_on(input + "\n")
    is_warned = last.is_event and ended.exit_code == 0
    expect result
      == if is_warned {
        CommandResult { ..ended, stderr: warning_for(whole.size + 1) }
      } else {
        ended
      }
  }
}
