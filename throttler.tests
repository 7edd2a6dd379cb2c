import sim
import tasks
import ./fixtures { ann, at, bob, camera, report, screen }

test "many viewers' requests go upstream as one, and one keyframe answers them all" {
  var throttler = Throttler(100ms)
  for n in 0..500 {
    expect throttler.request(camera, ViewerId("{n}"), at(0))
      == if n == 0 { :send_upstream } else { :held }
  }

  expect throttler.request(screen, ann, at(10)) == :send_upstream
  expect throttler.waiting() == 501 and throttler.waiting_on(camera) == 500
  expect throttler.keyframe(camera, at(40)).size == 500
  expect throttler.totals() == Totals { received: 501, answered: 500 }
  expect throttler.close(at(50)).carried == [report(screen, ann, :carried, 40ms)]
}

test "a name may have any space in it, and is then another name" {
  (stream, viewer) = (StreamId("camera\u{A0}"), ViewerId("\u{200B}ann"))
  var throttler = Throttler(100ms)
  expect throttler.request(stream, viewer, at(0)) == :send_upstream
  expect throttler.keyframe(camera, at(5)) == [] and throttler.leave(ann, at(5)) == []
  expect throttler.close(at(5)).carried == [report(stream, viewer, :carried, 5ms)]
}

test "a request is sent again in each interval until it's answered" {
  var throttler = Throttler(100ms)
  expect throttler.next_tick() is none
  expect throttler.request(camera, ann, at(0)) == :send_upstream
  expect throttler.next_tick() == at(100)
  expect throttler.tick(at(100) - 1us) == []
  expect throttler.tick(at(100)) == [camera]
  expect throttler.tick(at(200)) == [camera]
  expect throttler.keyframe(camera, at(250)) == [report(camera, ann, :answered, 250ms)]
  expect throttler.tick(at(300)) == []
  expect throttler.next_tick() is none
  expect throttler.close(at(300)).carried == []
}

test "a request just after a keyframe is held, and goes upstream when the interval ends" {
  var throttler = Throttler(100ms)
  expect throttler.request(camera, ann, at(0)) == :send_upstream
  expect throttler.keyframe(camera, at(20)).size == 1
  expect throttler.request(camera, bob, at(30)) == :held
  expect throttler.tick(at(100)) == [camera]
  expect throttler.close(at(100)).carried == [report(camera, bob, :carried, 70ms)]
}

test "a held request outlives the viewer whose request went upstream" {
  var throttler = Throttler(100ms)
  expect throttler.request(camera, ann, at(0)) == :send_upstream
  expect throttler.request(camera, bob, at(10)) == :held
  expect throttler.leave(ann, at(20)) == [report(camera, ann, :dropped, 20ms)]
  expect throttler.tick(at(100)) == [camera]
  expect throttler.close(at(100)).carried == [report(camera, bob, :carried, 90ms)]
}

test "leaving and coming back doesn't get around the interval" {
  var throttler = Throttler(100ms)
  expect throttler.request(camera, ann, at(0)) == :send_upstream
  expect throttler.leave(ann, at(1)).size == 1
  expect throttler.request(camera, ann, at(2)) == :held
  expect throttler.close(at(3)).carried == [report(camera, ann, :carried, 1ms)]
}

test "a late tick sends one request, and the next interval starts then" {
  var throttler = Throttler(100ms)
  expect throttler.request(camera, ann, at(0)) == :send_upstream
  expect throttler.tick(at(950)) == [camera]
  expect throttler.tick(at(1000)) == []
  expect throttler.next_tick() == at(1050)
  expect throttler.close(at(1000)).carried.size == 1
}

test "a request that beats an overdue tick goes upstream in that tick" {
  var throttler = Throttler(100ms)
  expect throttler.request(camera, ann, at(0)) == :send_upstream
  expect throttler.keyframe(camera, at(20)).size == 1
  expect throttler.request(camera, bob, at(150)) == :held
  expect throttler.next_tick() == at(100)
  expect throttler.tick(at(150)) == [camera]
  expect throttler.close(at(150)).carried.size == 1
}

test "no tick is asked for when an interval would end beyond the clock's range" {
  end = MonotonicTime.distant_future()
  var throttler = Throttler(100ms)
  expect throttler.request(camera, ann, end - 100ms) == :send_upstream
  expect throttler.next_tick() == end
  expect throttler.tick(end) == [camera]
  expect throttler.next_tick() is none
  expect throttler.close(end).carried.size == 1
}

test "closing hands over the waiting requests, and the intervals that are still open" {
  var throttler = Throttler(100ms)
  expect throttler.request(camera, ann, at(0)) == :send_upstream
  expect throttler.request(screen, bob, at(10)) == :send_upstream
  expect throttler.keyframe(screen, at(20)).size == 1
  expect throttler.close(at(30)) == Handover {
    carried: [report(camera, ann, :carried, 30ms)],
    last_sent: Map.of_pairs([(camera, at(0)), (screen, at(10))]),
  }
}

fn stalled(stream: StreamId, ms: Int, waiting: Size) -> Notice {
  Notice { stream, at: at(ms), change: :stalled(waiting) }
}

fn ended(stream: StreamId, ms: Int, ending: StallEnding, lasted: Duration) -> Notice {
  Notice { stream, at: at(ms), change: :ended(ending, lasted) }
}

test "a stream stalls once after its requests go unanswered, and may stall again later" {
  var throttler = Throttler(100ms, stall_after: 2)
  expect throttler.request(camera, ann, at(0)) == :send_upstream
  expect throttler.request(camera, bob, at(10)) == :held
  expect throttler.tick(at(100)) == [camera] and not throttler.is_stalled(camera)
  expect throttler.tick(at(200)) == [camera] and throttler.is_stalled(camera)
  expect throttler.take_notices() == [stalled(camera, 200, 2)]
  expect throttler.tick(at(300)) == [camera] and throttler.take_notices() == []

  expect throttler.keyframe(camera, at(350)).size == 2 and not throttler.is_stalled(camera)
  expect throttler.take_notices() == [ended(camera, 350, :recovered, 150ms)]

  // The request at 300 was for others, so Ann's count starts at 400.
  expect throttler.request(camera, ann, at(360)) == :held
  for ms in [400, 500, 600] { expect throttler.tick(at(ms)) == [camera] }
  expect throttler.close_with_stalls(at(610)).notices
    == [stalled(camera, 600, 1), ended(camera, 610, :unresolved, 10ms)]
}

test "a stall is deserted by its last viewer, and stalls that end together go in byte order" {
  (accented, capital) = (StreamId("écran"), StreamId("Zoom"))
  var throttler = Throttler(100ms, stall_after: 1)
  for stream in [accented, screen, camera, capital] { _ = throttler.request(stream, ann, at(0)) }
  _ = throttler.request(camera, bob, at(0))
  expect throttler.tick(at(100)).size == 4 and throttler.take_notices().size == 4

  expect throttler.leave(ann, at(150)).size == 4
  expect throttler.take_notices()
    == [capital, screen, accented].map(stream => ended(stream, 150, :deserted, 50ms))
  expect throttler.close_with_stalls(at(160)).notices == [ended(camera, 160, :unresolved, 60ms)]
}

test "a late tick counts once, and a recovery shrinks the gap to one interval" {
  var throttler = Throttler(100ms, stall_after: 2, max_interval: 500ms)
  expect throttler.request(camera, ann, at(0)) == :send_upstream
  expect throttler.tick(at(1000)) == [camera] and throttler.take_notices() == []
  expect throttler.next_tick() == at(1100)

  expect throttler.tick(at(1100)) == [camera]
  expect throttler.take_notices() == [stalled(camera, 1100, 1)] and throttler.is_stalled(camera)
  expect throttler.next_tick() == at(1300)

  expect throttler.keyframe(camera, at(1150)) == [report(camera, ann, :answered, 1150ms)]
  expect throttler.take_notices() == [ended(camera, 1150, :recovered, 50ms)]
  expect not throttler.is_stalled(camera) and throttler.next_tick() == at(1200)

  expect throttler.request(camera, bob, at(1160)) == :held
  closing = throttler.close_with_stalls(at(1170))
  expect closing.handover.carried == [report(camera, bob, :carried, 10ms)]
  expect closing.due(camera) == at(1200) and closing.notices == []
}

test "a request after a stall goes at once if an interval has passed, even if a tick is overdue" {
  var throttler = Throttler(100ms, stall_after: 1, max_interval: each(100ms, 500ms))
  expect throttler.request(camera, ann, at(0)) == :send_upstream
  expect throttler.tick(at(100)) == [camera]

  now = at(each(200, 1000))
  reports = if each(true, false) {
    throttler.keyframe(camera, now)
  } else {
    throttler.leave(ann, now)
  }

  expect reports.size == 1 and throttler.next_tick() is none
  expect throttler.request(camera, bob, now) == :send_upstream
  expect throttler.close_with_stalls(now).due(camera) == now + 100ms
}

test "the gap doubles all the way to the largest maximum" {
  longest = 100_000_000_000_000ms
  var throttler = Throttler(1us, stall_after: 1, max_interval: longest), gap = 1us
  expect throttler.request(camera, ann, at(0)) == :send_upstream
  for _ in 0..60 {
    due = throttler.now() + gap
    expect throttler.next_tick() == due and throttler.tick(due) == [camera]
    gap = min(gap + gap, longest)
  }

  expect gap == longest
  expect throttler.close_with_stalls(MonotonicTime.distant_future()).notices.size == 2
}

// Ann has waited on the camera since 0. It was last asked for at 700, and is next due at 1500.
fn backed_off() -> Throttler {
  var throttler = Throttler(100ms, stall_after: 1, max_interval: 1000ms)
  expect throttler.request(camera, ann, at(0)) == :send_upstream
  expect throttler.tick(at(100)) == [camera]
  expect throttler.take_notices() == [stalled(camera, 100, 1)]
  for ms in [300, 700] { expect throttler.tick(at(ms)) == [camera] }
  expect throttler.next_tick() == at(1500)
  throttler
}

test "a stalled stream that reconnects is asked for at once, and its stall goes on" {
  var throttler = backed_off()
  expect throttler.reconnect(camera, at(900)) == :send_upstream
  expect throttler.next_tick() == at(1100) and throttler.take_notices() == []
  expect throttler.is_stalled(camera) and throttler.waiting() == 1
  expect throttler.close_with_stalls(at(900)).notices == [ended(camera, 900, :unresolved, 800ms)]
}

test "reconnects within an interval of the last request share one at its end, to the microsecond" {
  var throttler = backed_off()
  for now in [at(700), at(750), at(800) - 1us] {
    expect throttler.reconnect(camera, now) == :held and throttler.next_tick() == at(800)
  }

  if each(true, false) {
    expect throttler.tick(at(800)) == [camera]
  } else {
    expect throttler.reconnect(camera, at(800)) == :send_upstream and throttler.tick(at(800)) == []
  }

  for ms in [1000, 1400, 2200, 3200] {
    expect throttler.next_tick() == at(ms) and throttler.tick(at(ms)) == [camera]
  }

  expect throttler.close_with_stalls(at(3200)).due(camera) == at(4200)
}

test "a stalled stream that reconnects doesn't wait for an overdue tick, and isn't asked twice" {
  var throttler = backed_off()
  expect throttler.reconnect(camera, at(2000)) == :send_upstream
  expect throttler.tick(at(2000)) == []
  expect throttler.close_with_stalls(at(2000)).due(camera) == at(2200)
}

test "any other stream that reconnects is asked for by its next tick, even an overdue one" {
  var throttler = Throttler(100ms)
  expect throttler.request(camera, ann, at(0)) == :send_upstream
  times: List<Int> = each([150], [50, 150])
  for ms in times {
    expect throttler.reconnect(camera, at(ms)) == :held and throttler.next_tick() == at(100)
  }

  expect throttler.tick(at(150)) == [camera]
  expect throttler.close(at(150)).carried == [report(camera, ann, :carried, 150ms)]
}

test "a reconnect sends nothing if nobody waits" {
  var throttler = backed_off()
  expect throttler.reconnect(screen, at(900)) == :held and throttler.next_tick() == at(1500)
  expect throttler.leave(ann, at(900)).size == 1
  expect throttler.reconnect(camera, at(900)) == :held and throttler.next_tick() is none
  expect throttler.close_with_stalls(at(900)).handover.last_sent.is_empty()
}

fn open_with(stall_after: Int?, max_interval: Duration?) {
  throttler = Throttler(100ms, stall_after.map(count => StallAfter(count)), max_interval)
  _ = throttler.close_with_stalls(at(0))
}

test "settings at their limits are accepted, and those past them are the caller's bug" {
  longest = 100_000_000_000_000ms
  open_with(1, 100ms)
  open_with(1_000_000, longest)

  bad: List<(Int?, Duration?)> = [
    (0, none),
    (1_000_001, none),
    (2, 100ms - 1us),
    (2, longest + 1us),
    (none, 100ms),
  ]
  sim.allow_panics(bad.size)
  for (stall_after, max_interval) in bad {
    expect tasks.isolated(() => open_with(stall_after, max_interval)) fails
  }
}

test "with stalls off, a dead stream gives no notices" {
  var throttler = Throttler(100ms)
  expect throttler.request(camera, ann, at(0)) == :send_upstream
  for n in 1..=50 { expect throttler.tick(at(n * 100)) == [camera] }
  expect not throttler.is_stalled(camera) and throttler.take_notices() == []
  closing = throttler.close_with_stalls(at(5000))
  expect closing.notices == [] and closing.due(camera) == at(5100) and closing.due(screen) is none
}

test "a carried request has no due time if that's beyond the clock's range" {
  end = MonotonicTime.distant_future()
  var throttler = Throttler(100ms)
  expect throttler.request(camera, ann, end - 100ms) == :send_upstream
  expect throttler.request(screen, ann, end - 100ms + 1us) == :send_upstream
  closing = throttler.close_with_stalls(end)
  expect closing.due(camera) == end and closing.due(screen) is none
}

fn open_and_close(stall_after: StallAfter?) { _ = Throttler(100ms, stall_after).close(at(0)) }

test "a plain close with stalls on is the caller's bug, since it would lose notices" {
  open_and_close(none)
  sim.allow_panics(1)
  expect tasks.isolated(() => open_and_close(1)) fails
}

// If any of these reads looped over the streams or the viewers, this would run out of time.
test "a busy forwarder can read the timer and the counts after every request" {
  var throttler = Throttler(100ms)
  for n in 1..=200_000 {
    _ = throttler.request(StreamId("{n}"), ann, at(0))
    _ = throttler.request(camera, ViewerId("{n}"), at(0))
    expect throttler.waiting() == 2 * n and throttler.totals().received == 2 * n
    expect throttler.waiting_on(camera) == n
    expect throttler.next_tick() == at(100)
  }

  expect throttler.close(at(0)).carried.size == 400_000
}

// Each stream stalls at its own time, so their gaps are at many stages when they start to recover.
test "200,000 stalled streams stay quick" {
  count = 200_000
  var throttler = Throttler(10ms, stall_after: 1, max_interval: 1h), notices = 0
  for n in 0..count {
    now = at(0) + n * 1us
    if throttler.next_tick() is some(due) and due <= now { _ = throttler.tick(now) }
    _ = throttler.request(StreamId("{n}"), ViewerId("{n}"), now)
    notices += throttler.take_notices().size
  }

  _ = throttler.tick(at(210))
  expect notices + throttler.take_notices().size == count
  for n in 0..count / 2 {
    stream = StreamId("{n * 2}")
    expect throttler.is_stalled(stream)
    _ = if n % 2 == 0 {
      throttler.keyframe(stream, at(210))
    } else {
      throttler.leave(ViewerId("{n * 2}"), at(210))
    }

    expect throttler.take_notices().size == 1 and throttler.next_tick() is not none
  }

  expect throttler.close_with_stalls(at(210)).notices.size == count / 2
}

type Method = request | keyframe | leave | reconnect | tick | close

// Calls each method at its time on a new throttler, and stops at a `close`.
fn call_in_turn(calls: [(Method, MonotonicTime)]) {
  var throttler = Throttler(100ms), closing_time = MonotonicTime.distant_future()
  for (method, now) in calls {
    match method {
      :request => _ = throttler.request(camera, ann, now)
      :keyframe => _ = throttler.keyframe(camera, now)
      :leave => _ = throttler.leave(ann, now)
      :reconnect => _ = throttler.reconnect(camera, now)
      :tick => _ = throttler.tick(now)
      :close => {
        closing_time = now
        break
      }
    }
  }

  _ = throttler.close(closing_time)
}

test "any call may repeat the time of any other, but an earlier time is the caller's bug" {
  first = each(Method.request, :keyframe, :leave, :reconnect, :tick)
  second = each(Method.all)
  call_in_turn([(first, at(10)), (second, at(10))])

  sim.allow_panics(1)
  expect tasks.isolated(() => call_in_turn([(first, at(10)), (second, at(10) - 1us)])) fails
}

type Few = Int where 0 <= it <= 2
type Gap = Int where 0 <= it <= 6
type Call = request(Few, Few) | keyframe(Few) | leave(Few) | reconnect(Few) | tick

// A plain model of the waiting requests, which keeps the time of every ask in one list.
data Ask { stream: StreamId, viewer: ViewerId, ms: Int }

fn requests_of(asks: [Ask]) -> Set<(StreamId, ViewerId)> {
  Set.of(asks.map(ask => (ask.stream, ask.viewer)))
}

// Removes the asks that end at `ms`, and expects exactly one report for each of their requests.
fn expect_ended(
  reports: [Report],
  edit asks: List<Ask>,
  ending: Ending,
  ms: Int,
  ends: fn(Ask) -> Bool,
) {
  ended = asks.filter(ask => ends(ask))
  asks.retain(ask => not ends(ask))
  expect reports.size == requests_of(ended).size
  for (stream, viewer) in requests_of(ended) {
    own = ended.filter(ask => ask.stream == stream and ask.viewer == viewer)
    expect reports.has(report(stream, viewer, ending, (ms - own[0].ms) * 1ms, own.size - 1))
  }
}

// The replay always ticks on time, so this covers a forwarder that ticks early, late or never.
test "the rules hold whenever tick is called" (steps: List<(Gap, Call)>) {
  var throttler = Throttler(5ms), ms = 0, reported = 0, ask_count = 0
  var last_sent = Map<StreamId, Int>(), asks = List<Ask>()
  for (gap, call) in steps {
    ms += gap
    var sent = List<StreamId>(), reports = List<Report>()
    match call {
      :request(s, v) => {
        (stream, viewer) = (StreamId("{s}"), ViewerId("{v}"))
        asks.push(Ask { stream, viewer, ms })
        ask_count += 1
        if throttler.request(stream, viewer, at(ms)) == :send_upstream { sent.push(stream) }
      }
      :keyframe(s) => {
        reports = throttler.keyframe(StreamId("{s}"), at(ms))
        expect_ended(reports, edit asks, :answered, ms, ask => ask.stream == StreamId("{s}"))
      }
      :leave(v) => {
        reports = throttler.leave(ViewerId("{v}"), at(ms))
        expect_ended(reports, edit asks, :dropped, ms, ask => ask.viewer == ViewerId("{v}"))
      }
      :reconnect(s) => {
        stream = StreamId("{s}")
        if throttler.reconnect(stream, at(ms)) == :send_upstream { sent.push(stream) }
      }
      :tick => sent = throttler.tick(at(ms))
    }

    for stream in sent {
      expect asks.any(ask => ask.stream == stream)
      if last_sent.put(stream, ms) is some(before) { expect ms - before >= 5 }
    }

    if call == :tick {
      expect asks.all(ask => ms - last_sent[ask.stream] < 5)
      ends = last_sent.values().map(began => at(began + 5))
      expect throttler.next_tick() == ends.filter(end => end > at(ms)).min()
    }

    reported += reports.size
    waiting = requests_of(asks).size
    expect throttler.now() == at(ms)
    expect throttler.waiting() == waiting
    expect throttler.totals().received == waiting + reported
    expect throttler.totals().repeats == ask_count - waiting - reported
  }

  expect_ended(throttler.close(at(ms)).carried, edit asks, :carried, ms, _ => true)
}

// A plain model of one stream's stalls and gaps, in milliseconds.
data Watched {
  viewers: Set<ViewerId> = Set(),
  sends: Int = 0,
  stalled_at: Int? = none,
  asked_at: Int = 0,
  gap: Int = 0,
  due: Int? = none,
}

const short_interval = 3

fn Watched.ask(edit self, ms: Int, longest: Int) {
  @gap = if @stalled_at is none { short_interval } else { min(@gap + @gap, longest) }
  @due = ms + @gap
  @asked_at = ms
  @sends += 1
}

// Returns whether it's asked for at once. Unless it's stalled, its next tick is soon enough.
fn Watched.reconnect(edit self, ms: Int, longest: Int) -> Bool {
  if @viewers.is_empty() { return false }
  @gap = short_interval
  @due = @asked_at + short_interval
  is_asked = @stalled_at is not none and ms >= @asked_at + short_interval
  if is_asked { @ask(ms, longest) }
  is_asked
}

// Returns the notice, if any, that's owed because nobody waits now.
fn Watched.settle(edit self, stream: StreamId, ending: StallEnding, ms: Int) -> List<Notice> {
  if not @viewers.is_empty() { return [] }
  @sends = 0
  since = @stalled_at.take() else return []
  @due = if ms - @asked_at < short_interval { @asked_at + short_interval } else { none }
  [ended(stream, ms, ending, (ms - since) * 1ms)]
}

type SmallCount = Int where 1 <= it <= 3
type Longest = Int where short_interval <= it <= 14

// A tick that's on time is made by `wake`, so that stalls get far enough to reach the maximum.
type StallStep = call(Gap, Call) | wake

test "stalls follow the model whenever tick is called, and never change how a request ends" (
  stall_after: SmallCount,
  longest: Longest,
  steps: List<StallStep>,
) {
  var throttler = Throttler(short_interval * 1ms, stall_after, longest * 1ms)
  var without_stalls = Throttler(short_interval * 1ms), ms = 0
  var model = Map.of(["0", "1", "2"], name => (StreamId(name), Watched {}))
  for step in steps {
    (gap, call) = match step {
      :call(wait, chosen) => (Int(wait), chosen)
      :wake => (max((model.filter_map((_, it) => it.due).min() else ms) - ms, 0), Call.tick)
    }

    ms += gap
    var notices = List<Notice>()
    match call {
      :request(s, v) => {
        (stream, viewer) = (StreamId("{s}"), ViewerId("{v}"))
        _ = without_stalls.request(stream, viewer, at(ms))
        edit watched = model[stream]
        watched.viewers.add(viewer)
        expect (throttler.request(stream, viewer, at(ms)) == :held) == (watched.due is not none)
        if watched.due is none { watched.ask(ms, longest) }
      }
      :keyframe(s) => {
        stream = StreamId("{s}")
        expect throttler.keyframe(stream, at(ms)) == without_stalls.keyframe(stream, at(ms))
        model[stream].viewers.clear()
        notices += model[stream].settle(stream, :recovered, ms)
      }
      :leave(v) => {
        viewer = ViewerId("{v}")
        expect throttler.leave(viewer, at(ms)) == without_stalls.leave(viewer, at(ms))
        for stream in model.keys() {
          model[stream].viewers.swap_remove(viewer)
          notices += model[stream].settle(stream, :deserted, ms)
        }
      }
      :reconnect(s) => {
        stream = StreamId("{s}")
        _ = without_stalls.reconnect(stream, at(ms))
        is_asked = model[stream].reconnect(ms, longest)
        expect (throttler.reconnect(stream, at(ms)) == :send_upstream) == is_asked
      }
      :tick => {
        _ = without_stalls.tick(at(ms))
        sent = throttler.tick(at(ms))
        are_due = model.keys().filter(stream => model[stream].due is some(due) and due <= ms)
        expect sent.sorted() == are_due.filter(stream => not model[stream].viewers.is_empty())
        expect sent.map(stream => (model[stream].due else 0, model[stream].asked_at)).is_sorted()
        for stream in are_due { model[stream].due = none }
        for stream in sent {
          edit watched = model[stream]
          if watched.stalled_at is none and watched.sends >= stall_after {
            watched.stalled_at = ms
            notices.push(stalled(stream, ms, watched.viewers.size))
          }

          watched.ask(ms, longest)
        }
      }
    }

    expect throttler.take_notices() == notices
    expect throttler.next_tick() == model.filter_map((_, it) => it.due).min().map(due => at(due))
    expect model.all((stream, it) => throttler.is_stalled(stream) == (it.stalled_at is not none))
  }

  closing = throttler.close_with_stalls(at(ms))
  expect closing.handover.carried == without_stalls.close(at(ms)).carried
  expect model.all((stream, it) => closing.due(stream) == it.due.map(due => at(due)))
  expect closing.notices == model.filter_map(
    (stream, it) => ended(stream, ms, :unresolved, (ms - try it.stalled_at) * 1ms)
  )
}
