type FakeConsole { lines: List<Text> = [] }

FakeConsole is Console {
  fn print(edit self, text: Str) { @lines.push(text) }
  forward line
}

fn replayed(
  interval_ms: IntervalMs,
  lines: [Str],
  stall_after: StallAfter? = none,
  max_interval_ms: IntervalMs? = none,
) -> List<Text> {
  entries = lines.filter_map(line => trace.parse_line(line))
  var replay = Replay(interval_ms, stall_after, max_interval_ms), console = FakeConsole {}
  with Console = edit console {
    for entry in entries {
      replay.play(entry) catch problem {
        replay.abandon()
        fail problem
      }
    }

    _ = replay.finish()
  }

  console.lines
}

test "each request gets one line, with its ending and its wait" {
  expect replayed(100, [
    "0 request camera ann",
    "10 request camera bob",
    "20 request camera ann",
    "30 request camera cy",
    "50 leave bob",
    "230 keyframe camera",
    "240 request camera dee",
    "260 keyframe screen",
  ])
    == [
      "0 upstream camera",
      "50 dropped camera bob, waited 40 ms",
      "100 upstream camera",
      "200 upstream camera",
      "230 answered camera ann, waited 230 ms, asked 2 times",
      "230 answered camera cy, waited 200 ms",
      "260 carried camera dee, waited 20 ms, rides upstream at 300",
      "total: 4 received, 2 answered, 1 dropped, 1 carried, 1 repeated, 3 upstream",
    ]
}

test "an interval ends before an event at the same time" {
  expect replayed(100, ["0 request camera ann", "100 keyframe camera", "200 request camera ann"])
    == [
      "0 upstream camera",
      "100 upstream camera",
      "100 answered camera ann, waited 100 ms",
      "200 upstream camera",
      "200 carried camera ann, waited 0 ms, rides upstream at 300",
      "total: 2 received, 1 answered, 0 dropped, 1 carried, 0 repeated, 3 upstream",
    ]
}

test "a keyframe doesn't answer a request that follows it in the same millisecond" {
  expect replayed(100, ["5 keyframe camera", "5 request camera ann"])[1]
    == "5 carried camera ann, waited 0 ms, rides upstream at 105"
}

test "the largest time and interval are exact" {
  expect replayed(trace.max_ms, ["0 request camera ann", "100000000000000 leave bob"]) == [
    "0 upstream camera",
    "100000000000000 upstream camera",
    "100000000000000 carried camera ann, waited 100000000000000 ms, rides upstream at 200000000000000",
    "total: 1 received, 0 answered, 0 dropped, 1 carried, 0 repeated, 2 upstream",
  ]
}

test "the largest maximum is exact" {
  half = trace.max_ms / 2
  expect replayed(half, ["0 request camera ann", "100000000000000 leave bob"], 2, trace.max_ms)[2..]
    == [
      "100000000000000 stalled camera, 1 waiting",
      "100000000000000 upstream camera",
      "100000000000000 carried camera ann, waited 100000000000000 ms, rides upstream at 200000000000000",
      "100000000000000 unresolved camera, stalled 0 ms",
      "total: 1 received, 0 answered, 0 dropped, 1 carried, 0 repeated, 3 upstream, 1 stalled",
    ]
}

expect replayed(100, [], stall_after: 1)
  == ["total: 0 received, 0 answered, 0 dropped, 0 carried, 0 repeated, 0 upstream, 0 stalled"]

expect replayed(100, [])
  == ["total: 0 received, 0 answered, 0 dropped, 0 carried, 0 repeated, 0 upstream"]

expect replayed(100, ["5 leave ann", "4 leave ann"]) fails :out_of_order

// A plain model of the spec, which visits every millisecond and shares no code with the program.

type Stream = a | b | c
type Viewer = ann | bob | cy
type Action = request(Stream, Viewer) | keyframe(Stream) | leave(Viewer) | reconnect(Stream)
type PauseMs = Int where 0 <= it <= 6  // The time between one event and the next.
type ShortInterval = Int where 1 <= it <= 9
type SmallCount = Int where 1 <= it <= 3
type ShortExtra = Int where 0 <= it <= 20

data Waiter { stream: Stream, viewer: Viewer, since: Int, asks: Int }

data Stall { stream: Stream, since: Int, gap: Int }

data Model {
  interval: Int,
  stall_after: Int? = none,
  max_interval: Int? = none,
  now: Int = 0,
  waiters: List<Waiter> = [],
  sent: List<(Stream, Int)> = [],
  // The stream of each upstream request that has had someone waiting on it ever since.
  unanswered: List<Stream> = [],
  stalls: List<Stall> = [],
  received: Int = 0,
  repeated: Int = 0,
  lines: List<Text> = [],
}

fn Model.last_sent(self, stream: Stream) -> Int? {
  (try @sent.last_where(sent => sent.0 == stream)).1
}

fn Model.gap(self, stream: Stream) -> Int {
  @stalls.first_where(stall => stall.stream == stream)?.gap else @interval
}

fn Model.stall_or_back_off(edit self, stream: Stream) {
  longest = @max_interval else @interval
  if @stalls.find_where(stall => stall.stream == stream) is some(found) {
    @stalls[found].gap = min(2 * @stalls[found].gap, longest)
  } else if @stall_after is some(limit) and @unanswered.count(it => it == stream) >= limit {
    @stalls.push(Stall { stream, since: @now, gap: min(2 * @interval, longest) })
    waiting = @waiters.count(waiter => waiter.stream == stream)
    @lines.push("{@now} stalled {stream.name}, {waiting} waiting")
  }
}

fn Model.send_what_is_allowed(edit self) {
  // Ties go to the stream that was asked for longest ago.
  for stream in Stream.all.sorted_by(
    each_stream => @sent.find_last_where(sent => sent.0 == each_stream) else -1
  ) {
    is_too_soon = @last_sent(stream) is some(last) and @now - last < @gap(stream)
    if @waiters.any(waiter => waiter.stream == stream) and not is_too_soon {
      @stall_or_back_off(stream)
      @unanswered.push(stream)
      @sent.push((stream, @now))
      @lines.push("{@now} upstream {stream.name}")
    }
  }
}

fn Model.end(edit self, ending: Str, stall_ending: Str, ends: fn(Waiter) -> Bool) {
  ended = @waiters.filter(waiter => ends(waiter))
  @waiters.retain(waiter => not ends(waiter))
  for waiter in ended.sorted_by(it => (it.since, it.stream.name, it.viewer.name)) {
    var line = "{@now} {ending} {waiter.stream.name} {waiter.viewer.name}"
    line += ", waited {@now - waiter.since} ms"
    if waiter.asks > 1 { line += ", asked {waiter.asks} times" }
    if ending == "carried" {
      last = @last_sent(waiter.stream) else panic("a waiter's stream has been asked for")
      line += ", rides upstream at {last + @gap(waiter.stream)}"
    }

    @lines.push(line)
  }

  for stream in Stream.all {
    if @waiters.any(waiter => waiter.stream == stream) { continue }
    @unanswered.retain(it => it != stream)
    found = @stalls.find_where(stall => stall.stream == stream) else continue
    lasted = @now - @stalls.remove(found).since
    @lines.push("{@now} {stall_ending} {stream.name}, stalled {lasted} ms")
  }
}

fn Model.step(edit self, pause: PauseMs, action: Action) {
  for _ in 0..pause {
    @now += 1
    @send_what_is_allowed()
  }

  match action {
    :request(stream, viewer) => {
      if @waiters.find_where(it => it.stream == stream and it.viewer == viewer) is some(found) {
        @waiters[found].asks += 1
        @repeated += 1
      } else {
        @waiters.push(Waiter { stream, viewer, since: @now, asks: 1 })
        @received += 1
      }
    }
    :keyframe(stream) => @end("answered", "recovered", waiter => waiter.stream == stream)
    :leave(viewer) => @end("dropped", "deserted", waiter => waiter.viewer == viewer)
    :reconnect(stream) => {
      if @stalls.find_where(stall => stall.stream == stream) is some(found) {
        @stalls[found].gap = @interval
      }
    }
  }

  @send_what_is_allowed()
}

fn Model.finish(edit self) {
  @end("carried", "unresolved", _ => true)
  endings = ["answered", "dropped", "carried"]
    .map(word => "{@lines.count(line => line.contains(word))} {word}")
    .join(", ")
  begun = @lines.count(line => line.ends_with(" waiting"))
  traffic = "{@repeated} repeated, {@sent.size} upstream"
  stalled = if @stall_after is none { "" } else { ", {begun} stalled" }
  @lines.push("total: {@received} received, {endings}, {traffic}{stalled}")
}

fn expect_same_as_model(
  steps: [(PauseMs, Action)],
  interval: IntervalMs,
  stall_after: StallAfter? = none,
  max_interval: IntervalMs? = none,
) {
  var model = Model { interval, stall_after, max_interval }, lines = List<Text>()
  for (pause, action) in steps {
    model.step(pause, action)
    lines.push(match action {
      :request(stream, viewer) => "{model.now} request {stream.name} {viewer.name}"
      :keyframe(stream) => "{model.now} keyframe {stream.name}"
      :leave(viewer) => "{model.now} leave {viewer.name}"
      :reconnect(stream) => "{model.now} reconnect {stream.name}"
    })
  }

  model.finish()
  expect replayed(interval, lines.map(line => line[..]), stall_after, max_interval) == model.lines
}

test "the whole report matches the model's" (
  interval: ShortInterval,
  steps: List<(PauseMs, Action)>,
) {
  expect_same_as_model(steps, interval)
}

test "the whole report matches the model's with stalls on" (
  interval: ShortInterval,
  stall_after: SmallCount,
  extra: ShortExtra?,
  steps: List<(PauseMs, Action)>,
) {
  expect_same_as_model(steps, interval, stall_after, extra.map(ms => IntervalMs(interval + ms)))
}
