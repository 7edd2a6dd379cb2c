// Examples of the library's calls, by subject. The tests on drawn calls are in request_model.tests
// and stall_model.tests, and those of speed are in load.tests.
import sim
import tasks
import ./fixtures { ann, at, bob, camera, ended, report, screen, stalled }

// ---- Requests ----

test "many viewers' requests go upstream as one, and one keyframe answers them all" {
  var throttler = Throttler(100ms)
  for n in 0..500 {
    expect throttler.request(camera, ViewerId("{n}"), at(0))
      == if n == 0 { :send_upstream } else { :held }
  }

  expect throttler.request(screen, ann, at(10)) == :send_upstream
  expect throttler.waiting() == 501 and throttler.waiting_on(camera) == 500
  expect throttler.keyframe(camera, at(40)).size == 500
  expect throttler.totals() == Totals { received: 501, answered: 500 }
  expect throttler.close(at(50)).carried == [report(screen, ann, :carried, 40ms)]
}

test "a name may have any space in it, and is then another name" {
  (stream, viewer) = (StreamId("camera\u{A0}"), ViewerId("\u{200B}ann"))
  var throttler = Throttler(100ms)
  expect throttler.request(stream, viewer, at(0)) == :send_upstream
  expect throttler.keyframe(camera, at(5)) == [] and throttler.leave(ann, at(5)) == []
  expect throttler.close(at(5)).carried == [report(stream, viewer, :carried, 5ms)]
}

test "a request just after a keyframe is held, and goes upstream when the interval ends" {
  var throttler = Throttler(100ms)
  expect throttler.request(camera, ann, at(0)) == :send_upstream
  expect throttler.keyframe(camera, at(20)).size == 1
  expect throttler.request(camera, bob, at(30)) == :held
  expect throttler.tick(at(100)) == [camera]
  expect throttler.close(at(100)).carried == [report(camera, bob, :carried, 70ms)]
}

test "a held request outlives the viewer whose request went upstream" {
  var throttler = Throttler(100ms)
  expect throttler.request(camera, ann, at(0)) == :send_upstream
  expect throttler.request(camera, bob, at(10)) == :held
  expect throttler.leave(ann, at(20)) == [report(camera, ann, :dropped, 20ms)]
  expect throttler.tick(at(100)) == [camera]
  expect throttler.close(at(100)).carried == [report(camera, bob, :carried, 90ms)]
}

test "leaving and coming back doesn't get around the interval" {
  var throttler = Throttler(100ms)
  expect throttler.request(camera, ann, at(0)) == :send_upstream
  expect throttler.leave(ann, at(1)).size == 1
  expect throttler.request(camera, ann, at(2)) == :held
  expect throttler.close(at(3)).carried == [report(camera, ann, :carried, 1ms)]
}

// ---- Ticks ----

test "a request is sent again in each interval until it's answered" {
  var throttler = Throttler(100ms)
  expect throttler.next_tick() is none
  expect throttler.request(camera, ann, at(0)) == :send_upstream
  expect throttler.next_tick() == at(100)
  expect throttler.tick(at(100) - 1us) == []
  expect throttler.tick(at(100)) == [camera]
  expect throttler.tick(at(200)) == [camera]
  expect throttler.keyframe(camera, at(250)) == [report(camera, ann, :answered, 250ms)]
  expect throttler.tick(at(300)) == []
  expect throttler.next_tick() is none
  expect throttler.close(at(300)).carried == []
}

test "a late tick sends one request, and the next interval starts then" {
  var throttler = Throttler(100ms)
  expect throttler.request(camera, ann, at(0)) == :send_upstream
  expect throttler.tick(at(950)) == [camera]
  expect throttler.tick(at(1000)) == []
  expect throttler.next_tick() == at(1050)
  expect throttler.close(at(1000)).carried.size == 1
}

test "a request that beats an overdue tick goes upstream in that tick" {
  var throttler = Throttler(100ms)
  expect throttler.request(camera, ann, at(0)) == :send_upstream
  expect throttler.keyframe(camera, at(20)).size == 1
  expect throttler.request(camera, bob, at(150)) == :held
  expect throttler.next_tick() == at(100)
  expect throttler.tick(at(150)) == [camera]
  expect throttler.close(at(150)).carried.size == 1
}

test "no tick is asked for when an interval would end beyond the clock's range" {
  end = MonotonicTime.distant_future()
  var throttler = Throttler(100ms)
  expect throttler.request(camera, ann, end - 100ms) == :send_upstream
  expect throttler.next_tick() == end
  expect throttler.tick(end) == [camera]
  expect throttler.next_tick() is none
  expect throttler.close(end).carried.size == 1
}

// ---- Closing ----

test "closing hands over the waiting requests, and the intervals that are still open" {
  var throttler = Throttler(100ms)
  expect throttler.request(camera, ann, at(0)) == :send_upstream
  expect throttler.request(screen, bob, at(10)) == :send_upstream
  expect throttler.keyframe(screen, at(20)).size == 1
  expect throttler.close(at(30)) == Handover {
    carried: [report(camera, ann, :carried, 30ms)],
    last_sent: Map.of_pairs([(camera, at(0)), (screen, at(10))]),
  }
}

test "closing doesn't make up for a missed tick" {
  var throttler = Throttler(100ms, stall_after: 1, max_interval: 500ms)
  expect throttler.request(camera, ann, at(0)) == :send_upstream
  closing = throttler.close_with_stalls(at(250))
  expect closing.handover.carried == [report(camera, ann, :carried, 250ms)]
  expect closing.notices == []
  expect closing.handover.last_sent[camera] == at(0) and closing.due(camera) == at(100)
}

test "a carried request has no due time if that's beyond the clock's range" {
  end = MonotonicTime.distant_future()
  var throttler = Throttler(100ms)
  expect throttler.request(camera, ann, end - 100ms) == :send_upstream
  expect throttler.request(screen, ann, end - 100ms + 1us) == :send_upstream
  closing = throttler.close_with_stalls(end)
  expect closing.due(camera) == end and closing.due(screen) is none
}

// ---- Stalls ----

test "with stalls off, a dead stream gives no notices" {
  var throttler = Throttler(100ms)
  expect throttler.request(camera, ann, at(0)) == :send_upstream
  for n in 1..=50 { expect throttler.tick(at(n * 100)) == [camera] }
  expect not throttler.is_stalled(camera) and throttler.take_notices() == []
  closing = throttler.close_with_stalls(at(5000))
  expect closing.notices == [] and closing.due(camera) == at(5100) and closing.due(screen) is none
}

test "a stream stalls once after its requests go unanswered, and may stall again later" {
  var throttler = Throttler(100ms, stall_after: 2)
  expect throttler.request(camera, ann, at(0)) == :send_upstream
  expect throttler.request(camera, bob, at(10)) == :held
  expect throttler.tick(at(100)) == [camera] and not throttler.is_stalled(camera)
  expect throttler.tick(at(200)) == [camera] and throttler.is_stalled(camera)
  expect throttler.take_notices() == [stalled(camera, 200, 2)]
  expect throttler.tick(at(300)) == [camera] and throttler.take_notices() == []

  expect throttler.keyframe(camera, at(350)).size == 2 and not throttler.is_stalled(camera)
  expect throttler.take_notices() == [ended(camera, 350, :recovered, 150ms)]

  // The request at 300 was for others, so Ann's count starts at 400.
  expect throttler.request(camera, ann, at(360)) == :held
  for ms in [400, 500, 600] { expect throttler.tick(at(ms)) == [camera] }
  expect throttler.close_with_stalls(at(610)).notices
    == [stalled(camera, 600, 1), ended(camera, 610, :unresolved, 10ms)]
}

test "a stall is deserted by its last viewer, and stalls that end together go in byte order" {
  (accented, capital) = (StreamId("écran"), StreamId("Zoom"))
  var throttler = Throttler(100ms, stall_after: 1)
  for stream in [accented, screen, camera, capital] { _ = throttler.request(stream, ann, at(0)) }
  _ = throttler.request(camera, bob, at(0))
  expect throttler.tick(at(100)).size == 4 and throttler.take_notices().size == 4

  expect throttler.leave(ann, at(150)).size == 4
  expect throttler.take_notices()
    == [capital, screen, accented].map(stream => ended(stream, 150, :deserted, 50ms))
  expect throttler.close_with_stalls(at(160)).notices == [ended(camera, 160, :unresolved, 60ms)]
}

test "a late tick counts once, and a recovery shrinks the gap to one interval" {
  var throttler = Throttler(100ms, stall_after: 2, max_interval: 500ms)
  expect throttler.request(camera, ann, at(0)) == :send_upstream
  expect throttler.tick(at(1000)) == [camera] and throttler.take_notices() == []
  expect throttler.next_tick() == at(1100)

  expect throttler.tick(at(1100)) == [camera]
  expect throttler.take_notices() == [stalled(camera, 1100, 1)] and throttler.is_stalled(camera)
  expect throttler.next_tick() == at(1300)

  expect throttler.keyframe(camera, at(1150)) == [report(camera, ann, :answered, 1150ms)]
  expect throttler.take_notices() == [ended(camera, 1150, :recovered, 50ms)]
  expect not throttler.is_stalled(camera) and throttler.next_tick() == at(1200)

  expect throttler.request(camera, bob, at(1160)) == :held
  closing = throttler.close_with_stalls(at(1170))
  expect closing.handover.carried == [report(camera, bob, :carried, 10ms)]
  expect closing.due(camera) == at(1200) and closing.notices == []
}

test "a request after a stall goes at once if an interval has passed, even if a tick is overdue" {
  var throttler = Throttler(100ms, stall_after: 1, max_interval: each(100ms, 500ms))
  expect throttler.request(camera, ann, at(0)) == :send_upstream
  expect throttler.tick(at(100)) == [camera]

  now = at(each(200, 1000))
  reports = if each(true, false) {
    throttler.keyframe(camera, now)
  } else {
    throttler.leave(ann, now)
  }

  expect reports.size == 1 and throttler.next_tick() is none
  expect throttler.request(camera, bob, now) == :send_upstream
  expect throttler.close_with_stalls(now).due(camera) == now + 100ms
}

test "the gap doubles all the way to the largest maximum" {
  longest = 100_000_000_000_000ms
  var throttler = Throttler(1us, stall_after: 1, max_interval: longest), gap = 1us
  expect throttler.request(camera, ann, at(0)) == :send_upstream
  for _ in 0..60 {
    due = throttler.now() + gap
    expect throttler.next_tick() == due and throttler.tick(due) == [camera]
    gap = min(gap + gap, longest)
  }

  expect gap == longest
  expect throttler.close_with_stalls(MonotonicTime.distant_future()).notices.size == 2
}

// ---- Reconnects ----

// Ann has waited on the camera since 0. It was last asked for at 700, and is next due at 1500.
fn backed_off() -> Throttler {
  var throttler = Throttler(100ms, stall_after: 1, max_interval: 1000ms)
  expect throttler.request(camera, ann, at(0)) == :send_upstream
  expect throttler.tick(at(100)) == [camera]
  expect throttler.take_notices() == [stalled(camera, 100, 1)]
  for ms in [300, 700] { expect throttler.tick(at(ms)) == [camera] }
  expect throttler.next_tick() == at(1500)
  throttler
}

test "a stalled stream that reconnects is asked for at once, and its stall goes on" {
  var throttler = backed_off()
  expect throttler.reconnect(camera, at(900)) == :send_upstream
  expect throttler.next_tick() == at(1100) and throttler.take_notices() == []
  expect throttler.is_stalled(camera) and throttler.waiting() == 1
  expect throttler.close_with_stalls(at(900)).notices == [ended(camera, 900, :unresolved, 800ms)]
}

test "reconnects within an interval of the last request share one at its end, to the microsecond" {
  var throttler = backed_off()
  for now in [at(700), at(750), at(800) - 1us] {
    expect throttler.reconnect(camera, now) == :held and throttler.next_tick() == at(800)
  }

  if each(true, false) {
    expect throttler.tick(at(800)) == [camera]
  } else {
    expect throttler.reconnect(camera, at(800)) == :send_upstream and throttler.tick(at(800)) == []
  }

  for ms in [1000, 1400, 2200, 3200] {
    expect throttler.next_tick() == at(ms) and throttler.tick(at(ms)) == [camera]
  }

  expect throttler.close_with_stalls(at(3200)).due(camera) == at(4200)
}

test "a stalled stream that reconnects doesn't wait for an overdue tick, and isn't asked twice" {
  var throttler = backed_off()
  expect throttler.reconnect(camera, at(2000)) == :send_upstream
  expect throttler.tick(at(2000)) == []
  expect throttler.close_with_stalls(at(2000)).due(camera) == at(2200)
}

test "any other stream that reconnects is asked for by its next tick, even an overdue one" {
  var throttler = Throttler(100ms)
  expect throttler.request(camera, ann, at(0)) == :send_upstream
  times: List<Int> = each([150], [50, 150])
  for ms in times {
    expect throttler.reconnect(camera, at(ms)) == :held and throttler.next_tick() == at(100)
  }

  expect throttler.tick(at(150)) == [camera]
  expect throttler.close(at(150)).carried == [report(camera, ann, :carried, 150ms)]
}

test "a reconnect sends nothing if nobody waits" {
  var throttler = backed_off()
  expect throttler.reconnect(screen, at(900)) == :held and throttler.next_tick() == at(1500)
  expect throttler.leave(ann, at(900)).size == 1
  expect throttler.reconnect(camera, at(900)) == :held and throttler.next_tick() is none
  expect throttler.close_with_stalls(at(900)).handover.last_sent.is_empty()
}

// ---- A caller's mistakes ----

fn open_with(stall_after: Int?, max_interval: Duration?) {
  throttler = Throttler(100ms, stall_after.map(count => StallAfter(count)), max_interval)
  _ = throttler.close_with_stalls(at(0))
}

test "settings at their limits are accepted, and those past them are the caller's bug" {
  longest = 100_000_000_000_000ms
  open_with(1, 100ms)
  open_with(1_000_000, longest)

  bad: List<(Int?, Duration?)> = [
    (0, none),
    (1_000_001, none),
    (2, 100ms - 1us),
    (2, longest + 1us),
    (none, 100ms),
  ]
  sim.allow_panics(bad.size)
  for (stall_after, max_interval) in bad {
    expect tasks.isolated(() => open_with(stall_after, max_interval)) fails
  }
}

fn open_and_close(stall_after: StallAfter?) { _ = Throttler(100ms, stall_after).close(at(0)) }

test "a plain close with stalls on is the caller's bug, since it would lose notices" {
  open_and_close(none)
  sim.allow_panics(1)
  expect tasks.isolated(() => open_and_close(1)) fails
}

type Method = request | keyframe | leave | reconnect | tick | close

// Calls each method at its time on a new throttler, and stops at a `close`.
fn call_in_turn(calls: [(Method, MonotonicTime)]) {
  var throttler = Throttler(100ms), closing_time = MonotonicTime.distant_future()
  for (method, now) in calls {
    match method {
      :request => _ = throttler.request(camera, ann, now)
      :keyframe => _ = throttler.keyframe(camera, now)
      :leave => _ = throttler.leave(ann, now)
      :reconnect => _ = throttler.reconnect(camera, now)
      :tick => _ = throttler.tick(now)
      :close => {
        closing_time = now
        break
      }
    }
  }

  _ = throttler.close(closing_time)
}

test "any call may repeat the time of any other, but an earlier time is the caller's bug" {
  first = each(Method.request, :keyframe, :leave, :reconnect, :tick)
  second = each(Method.all)
  call_in_turn([(first, at(10)), (second, at(10))])

  sim.allow_panics(1)
  expect tasks.isolated(() => call_in_turn([(first, at(10)), (second, at(10) - 1us)])) fails
}
