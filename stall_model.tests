// Compares a throttler whose stalls are on with a plain model of each stream's stalls and gaps.
import ./fixtures { Call, PauseMs, at, ended, stalled }
import ./throttler { Notice, StallEnding, StreamId, Throttler, ViewerId }

// The model of one stream. Its times are in milliseconds.
data Watched {
  viewers: Set<ViewerId> = Set(),
  sends: Int = 0,
  stalled_at: Int? = none,
  asked_at: Int = 0,
  gap: Int = 0,
  due: Int? = none,
}

const short_interval = 3

fn Watched.ask(edit self, ms: Int, longest: Int) {
  @gap = if @stalled_at is none { short_interval } else { min(@gap + @gap, longest) }
  @due = ms + @gap
  @asked_at = ms
  @sends += 1
}

// Returns whether it's asked for at once. Unless it's stalled, its next tick is soon enough.
fn Watched.reconnect(edit self, ms: Int, longest: Int) -> Bool {
  if @viewers.is_empty() { return false }
  @gap = short_interval
  @due = @asked_at + short_interval
  is_asked = @stalled_at is not none and ms >= @asked_at + short_interval
  if is_asked { @ask(ms, longest) }
  is_asked
}

// Returns the notice, if any, that's owed because nobody waits now.
fn Watched.settle(edit self, stream: StreamId, ending: StallEnding, ms: Int) -> List<Notice> {
  if not @viewers.is_empty() { return [] }
  @sends = 0
  since = @stalled_at.take() else return []
  @due = if ms - @asked_at < short_interval { @asked_at + short_interval } else { none }
  [ended(stream, ms, ending, (ms - since) * 1ms)]
}

type SmallCount = Int where 1 <= it <= 3
type Longest = Int where short_interval <= it <= 14

// A tick that's on time is made by `wake`, so that stalls get far enough to reach the maximum.
type StallStep = call(PauseMs, Call) | wake

test "stalls follow the model whenever tick is called, and never change how a request ends" (
  stall_after: SmallCount,
  longest: Longest,
  steps: List<StallStep>,
) {
  var throttler = Throttler(short_interval * 1ms, stall_after, longest * 1ms)
  var without_stalls = Throttler(short_interval * 1ms), ms = 0
  var model = Map.of(["0", "1", "2"], name => (StreamId(name), Watched {}))
  for step in steps {
    (pause, call) = match step {
      :call(drawn, chosen) => (Int(drawn), chosen)
      :wake => (max((model.filter_map((_, it) => it.due).min() else ms) - ms, 0), Call.tick)
    }

    ms += pause
    var notices = List<Notice>()
    match call {
      :request(s, v) => {
        (stream, viewer) = (StreamId("{s}"), ViewerId("{v}"))
        _ = without_stalls.request(stream, viewer, at(ms))
        edit watched = model[stream]
        watched.viewers.add(viewer)
        expect (throttler.request(stream, viewer, at(ms)) == :held) == (watched.due is not none)
        if watched.due is none { watched.ask(ms, longest) }
      }
      :keyframe(s) => {
        stream = StreamId("{s}")
        expect throttler.keyframe(stream, at(ms)) == without_stalls.keyframe(stream, at(ms))
        model[stream].viewers.clear()
        notices += model[stream].settle(stream, :recovered, ms)
      }
      :leave(v) => {
        viewer = ViewerId("{v}")
        expect throttler.leave(viewer, at(ms)) == without_stalls.leave(viewer, at(ms))
        for stream in model.keys() {
          model[stream].viewers.swap_remove(viewer)
          notices += model[stream].settle(stream, :deserted, ms)
        }
      }
      :reconnect(s) => {
        stream = StreamId("{s}")
        _ = without_stalls.reconnect(stream, at(ms))
        is_asked = model[stream].reconnect(ms, longest)
        expect (throttler.reconnect(stream, at(ms)) == :send_upstream) == is_asked
      }
      :tick => {
        _ = without_stalls.tick(at(ms))
        sent = throttler.tick(at(ms))
        are_due = model.keys().filter(stream => model[stream].due is some(due) and due <= ms)
        expect sent.sorted() == are_due.filter(stream => not model[stream].viewers.is_empty())
        expect sent.map(stream => (model[stream].due else 0, model[stream].asked_at)).is_sorted()
        for stream in are_due { model[stream].due = none }
        for stream in sent {
          edit watched = model[stream]
          if watched.stalled_at is none and watched.sends >= stall_after {
            watched.stalled_at = ms
            notices.push(stalled(stream, ms, watched.viewers.size))
          }

          watched.ask(ms, longest)
        }
      }
    }

    expect throttler.take_notices() == notices
    expect throttler.next_tick() == model.filter_map((_, it) => it.due).min().map(due => at(due))
    expect model.all((stream, it) => throttler.is_stalled(stream) == (it.stalled_at is not none))
  }

  closing = throttler.close_with_stalls(at(ms))
  expect closing.handover.carried == without_stalls.close(at(ms)).carried
  expect model.all((stream, it) => closing.due(stream) == it.due.map(due => at(due)))
  expect closing.notices == model.filter_map(
    (stream, it) => ended(stream, ms, :unresolved, (ms - try it.stalled_at) * 1ms)
  )
}
