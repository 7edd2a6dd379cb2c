// The tests of README.md's forwarder. forwarder.sh copies them into that forwarder's project. They
// only compile there, so this file's name doesn't end in .tests.
const cam = StreamId("cam")
const ann = ViewerId("ann")
const bob = ViewerId("bob")

// Keeps each line that the forwarder prints, with the time at which it really did so.
shared type Recorder { lines: List<(Int, Text)> = [] }

Recorder is Console {
  fn print(edit self, text: Str) { @lines.push((elapsed().ms(), text)) }
  forward line
}

// A clock that stands still until a test moves it.
shared type TestClock { elapsed: Duration = 0s }

TestClock is Clock {
  fn monotonic(self) -> MonotonicTime { MonotonicTime.distant_past() + @elapsed }
  forward now, monotonic_micros
}

with Clock = TestClock {}, Console = Recorder {}

fn elapsed() -> Duration { Clock.monotonic() - MonotonicTime.distant_past() }
fn wait(time: Duration) { Clock.elapsed += time }
fn wait_until(ms: Int) { Clock.elapsed = ms * 1ms }
fn printed() -> List<Text> { Console.lines.map(((ms, text)) => "{ms} {text}") }

fn fire_timer(edit throttler: Throttler) {
  wait(time_to_tick(throttler) else panic("the timer isn't set"))
  on_timer(edit throttler)
}

test "it asks again when no keyframe comes, and reports how each request ended" {
  var throttler = start()
  for viewer in [ann, bob] { on_request(edit throttler, cam, viewer) }
  fire_timer(edit throttler)
  wait_until(110)
  on_leave(edit throttler, bob)
  wait_until(130)
  on_keyframe(edit throttler, cam)
  on_request(edit throttler, cam, bob)
  wait_until(150)
  shut_down(throttler)
  expect printed() == [
    "0 ask cam",
    "100 ask cam",
    "110 bob was dropped after 110ms",
    "130 ann was answered after 130ms",
    "150 bob was carried after 20ms",
  ]
}

test "it reports a dead sender, and backs off" {
  var throttler = start_with_stalls()
  on_request(edit throttler, cam, ann)
  for _ in 0..4 {
    fire_timer(edit throttler)
    check_stalls(edit throttler)
  }

  expect throttler.is_stalled(cam)
  wait_until(1000)
  shut_down_with_stalls(throttler)
  expect printed() == [
    "0 ask cam",
    "100 ask cam",
    "200 ask cam",
    "200 cam stalled with 1 waiting",
    "400 ask cam",
    "800 ask cam",
    "1000 cam was unresolved after 800ms",
    "1000 ann's request is due in 300ms",
  ]
}

test "it asks a sender that reconnects, and sets its timer again" {
  var throttler = Throttler(100ms, stall_after: 1, max_interval: 1s)
  on_request(edit throttler, cam, ann)
  fire_timer(edit throttler)
  for (ms, left) in [(250, 200ms), (260, 90ms)] {
    wait_until(ms)
    on_reconnect(edit throttler, cam)
    expect time_to_tick(throttler) == left
  }

  expect printed() == ["0 ask cam", "100 ask cam", "250 ask cam"]
  shut_down_with_stalls(throttler)
}

test "the interval after a late timer is a whole one" {
  var throttler = start()
  on_request(edit throttler, cam, ann)
  wait_until(190)
  on_timer(edit throttler)
  fire_timer(edit throttler)
  expect printed() == ["0 ask cam", "190 ask cam", "290 ask cam"]
  shut_down(throttler)
}

test "a request may be handled ahead of an overdue timer" {
  var throttler = start()
  on_request(edit throttler, cam, ann)
  wait_until(101)
  on_request(edit throttler, cam, bob)
  expect time_to_tick(throttler) == 0s
  wait_until(102)
  on_timer(edit throttler)
  expect printed() == ["0 ask cam", "102 ask cam"]
  expect throttler.waiting_on(cam) == 2 and time_to_tick(throttler) == 100ms
  shut_down(throttler)
}

type Few = Int where 0 <= it <= 2
type PauseMs = Int where 0 <= it <= 250

// The timer may fire at any step, so it's early, late or lost. `timer_when_due` waits for it first.
type Step =
  | request(Few, Few)
  | keyframe(Few)
  | leave(Few)
  | reconnect(Few)
  | timer
  | timer_when_due

test "whenever the timer fires, requests really go an interval apart, and nothing panics" (
  has_stalls: Bool,
  steps: List<(PauseMs, Step)>,
  last_pause: PauseMs,
) {
  var throttler = if has_stalls { start_with_stalls() } else { start() }
  for (pause, step) in steps {
    wait(pause * 1ms)
    match step {
      :request(s, v) => on_request(edit throttler, StreamId("{s}"), ViewerId("{v}"))
      :keyframe(s) => on_keyframe(edit throttler, StreamId("{s}"))
      :leave(v) => on_leave(edit throttler, ViewerId("{v}"))
      :reconnect(s) => on_reconnect(edit throttler, StreamId("{s}"))
      :timer | :timer_when_due => {
        if step == :timer_when_due { wait(time_to_tick(throttler) else 0s) }
        on_timer(edit throttler)
        if time_to_tick(throttler) is some(left) { expect left > 0s }  // It never spins.
      }
    }

    check_stalls(edit throttler)
  }

  wait(last_pause * 1ms)
  waiting = throttler.waiting()
  if has_stalls { shut_down_with_stalls(throttler) } else { shut_down(throttler) }
  expect printed().count(line => line.contains("carried") or line.contains("is due")) == waiting

  var last_asked = Map<Text, Int>()
  for (ms, text) in Console.lines {
    if text.starts_with("ask") and last_asked.put(text, ms) is some(before) {
      expect ms - before >= 100
    }
  }
}
