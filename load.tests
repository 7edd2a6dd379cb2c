// Gives the library so many streams and viewers that a call which looped over them would run out
// of time. test/large.sh does the same for the command.
import ./fixtures { ann, at, camera }
import ./throttler { StreamId, Throttler, ViewerId }

test "a busy forwarder can read the timer and the counts after every request" {
  var throttler = Throttler(100ms)
  for n in 1..=200_000 {
    _ = throttler.request(StreamId("{n}"), ann, at(0))
    _ = throttler.request(camera, ViewerId("{n}"), at(0))
    expect throttler.waiting() == 2 * n and throttler.totals().received == 2 * n
    expect throttler.waiting_on(camera) == n
    expect throttler.next_tick() == at(100)
  }

  expect throttler.close(at(0)).carried.size == 400_000
}

// Each stream stalls at its own time, so their gaps are at many stages when they start to recover.
test "200,000 stalled streams stay quick" {
  count = 200_000
  var throttler = Throttler(10ms, stall_after: 1, max_interval: 1h), notices = 0
  for n in 0..count {
    now = at(0) + n * 1us
    if throttler.next_tick() is some(due) and due <= now { _ = throttler.tick(now) }
    _ = throttler.request(StreamId("{n}"), ViewerId("{n}"), now)
    notices += throttler.take_notices().size
  }

  _ = throttler.tick(at(210))
  expect notices + throttler.take_notices().size == count
  for n in 0..count / 2 {
    stream = StreamId("{n * 2}")
    expect throttler.is_stalled(stream)
    _ = if n % 2 == 0 {
      throttler.keyframe(stream, at(210))
    } else {
      throttler.leave(ViewerId("{n * 2}"), at(210))
    }

    expect throttler.take_notices().size == 1 and throttler.next_tick() is not none
  }

  expect throttler.close_with_stalls(at(210)).notices.size == count / 2
}
