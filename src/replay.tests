fn replayed(interval_ms: IntervalMs, lines: [Str]) -> List<Text> {
  entries = lines.filter_map(line => trace.parse_line(line))
  var replay = Replay(interval_ms), output = List<Text>()
  for entry in entries {
    replay.play(entry, line => output.push(line)) catch problem {
      replay.abandon()
      fail problem
    }
  }

  replay.finish(line => output.push(line))
  output
}

test "each request gets one line, with its ending and its wait" {
  expect replayed(100, [
    "0 request camera ann",
    "10 request camera bob",
    "20 request camera ann",
    "30 request camera cy",
    "50 leave bob",
    "230 keyframe camera",
    "240 request camera dee",
    "260 keyframe screen",
  ])
    == [
      "0 upstream camera",
      "50 dropped camera bob, waited 40 ms",
      "100 upstream camera",
      "200 upstream camera",
      "230 answered camera ann, waited 230 ms, asked 2 times",
      "230 answered camera cy, waited 200 ms",
      "260 carried camera dee, waited 20 ms, rides upstream at 300",
      "total: 4 received, 2 answered, 1 dropped, 1 carried, 1 repeated, 3 upstream",
    ]
}

test "an interval ends before an event at the same time" {
  expect replayed(100, ["0 request camera ann", "100 keyframe camera", "200 request camera ann"])
    == [
      "0 upstream camera",
      "100 upstream camera",
      "100 answered camera ann, waited 100 ms",
      "200 upstream camera",
      "200 carried camera ann, waited 0 ms, rides upstream at 300",
      "total: 2 received, 1 answered, 0 dropped, 1 carried, 0 repeated, 3 upstream",
    ]
}

test "a keyframe doesn't answer a request that follows it in the same millisecond" {
  expect replayed(100, ["5 keyframe camera", "5 request camera ann"])[1]
    == "5 carried camera ann, waited 0 ms, rides upstream at 105"
}

test "the largest time and interval are exact" {
  expect replayed(trace.max_ms, ["0 request camera ann", "100000000000000 leave bob"]) == [
    "0 upstream camera",
    "100000000000000 upstream camera",
    "100000000000000 carried camera ann, waited 100000000000000 ms, rides upstream at 200000000000000",
    "total: 1 received, 0 answered, 0 dropped, 1 carried, 0 repeated, 2 upstream",
  ]
}

expect replayed(100, [])
  == ["total: 0 received, 0 answered, 0 dropped, 0 carried, 0 repeated, 0 upstream"]

expect replayed(100, ["5 leave ann", "4 leave ann"]) fails :out_of_order
