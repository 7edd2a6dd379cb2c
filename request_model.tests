// Compares a throttler whose stalls are off with a plain model of the waiting requests.
import ./fixtures { Call, PauseMs, at, report }
import ./throttler { Ending, Report, StreamId, Throttler, ViewerId }

// The model keeps the time of every ask that's still waiting, in one list.
data Ask { stream: StreamId, viewer: ViewerId, ms: Int }

fn requests_of(asks: [Ask]) -> Set<(StreamId, ViewerId)> {
  Set.of(asks.map(ask => (ask.stream, ask.viewer)))
}

// Removes the asks that end at `ms`, and expects exactly one report for each of their requests.
fn expect_ended(
  reports: [Report],
  edit asks: List<Ask>,
  ending: Ending,
  ms: Int,
  ends: fn(Ask) -> Bool,
) {
  ended = asks.filter(ask => ends(ask))
  asks.retain(ask => not ends(ask))
  expect reports.size == requests_of(ended).size
  for (stream, viewer) in requests_of(ended) {
    own = ended.filter(ask => ask.stream == stream and ask.viewer == viewer)
    expect reports.has(report(stream, viewer, ending, (ms - own[0].ms) * 1ms, own.size - 1))
  }
}

// The replay always ticks on time, so this covers a forwarder that ticks early, late or never.
test "the rules hold whenever tick is called" (steps: List<(PauseMs, Call)>) {
  var throttler = Throttler(5ms), ms = 0, reported = 0, ask_count = 0
  var last_sent = Map<StreamId, Int>(), asks = List<Ask>()
  for (pause, call) in steps {
    ms += pause
    var sent = List<StreamId>(), reports = List<Report>()
    match call {
      :request(s, v) => {
        (stream, viewer) = (StreamId("{s}"), ViewerId("{v}"))
        asks.push(Ask { stream, viewer, ms })
        ask_count += 1
        if throttler.request(stream, viewer, at(ms)) == :send_upstream { sent.push(stream) }
      }
      :keyframe(s) => {
        reports = throttler.keyframe(StreamId("{s}"), at(ms))
        expect_ended(reports, edit asks, :answered, ms, ask => ask.stream == StreamId("{s}"))
      }
      :leave(v) => {
        reports = throttler.leave(ViewerId("{v}"), at(ms))
        expect_ended(reports, edit asks, :dropped, ms, ask => ask.viewer == ViewerId("{v}"))
      }
      :reconnect(s) => {
        stream = StreamId("{s}")
        if throttler.reconnect(stream, at(ms)) == :send_upstream { sent.push(stream) }
      }
      :tick => sent = throttler.tick(at(ms))
    }

    for stream in sent {
      expect asks.any(ask => ask.stream == stream)
      if last_sent.put(stream, ms) is some(before) { expect ms - before >= 5 }
    }

    if call == :tick {
      expect asks.all(ask => ms - last_sent[ask.stream] < 5)
      ends = last_sent.values().map(began => at(began + 5))
      expect throttler.next_tick() == ends.filter(end => end > at(ms)).min()
    }

    reported += reports.size
    waiting = requests_of(asks).size
    expect throttler.now() == at(ms)
    expect throttler.waiting() == waiting
    expect throttler.totals().received == waiting + reported
    expect throttler.totals().repeats == ask_count - waiting - reported
  }

  expect_ended(throttler.close(at(ms)).carried, edit asks, :carried, ms, _ => true)
}
