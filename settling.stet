// A stream settles when nobody waits on it any more. Its count toward a stall starts over, and any
// stall ends, along with its back-off.
//
// These take a Throttler's fields, since its claims don't hold in the middle of a call.
import ./ids { StreamId }
import ./pacer { Pacer }
import ./pending { Report }
import ./stage { backs_off_for_stalls, stage_of }
import ./stalls { Notice, StallEnding, Stalls, adds_endings }
import ./waitlist { Waitlist }

// Settles one stream. If it was stalled, the notice of that stall's end has this ending.
pub fn settle(edit pacer: Pacer, edit stalls: Stalls, stream: StreamId, ending: StallEnding) {
  proved require backs_off_for_stalls(pacer, stalls)
  claim never panics
  claim backs_off_for_stalls(pacer, stalls)
  claim every s: StreamId {
    before = stage_of(old pacer, old stalls, s)
    stage_of(pacer, stalls, s)
      == if s == stream { before.after_last_wait(pacer.now, pacer.interval()) } else { before }
  }

  claim stalls.notices
    == old stalls.notices
      + if (old stalls.since).get(stream) is some(since) {
        [Notice { stream, at: pacer.now, change: :ended(ending, pacer.now - since) }]
      } else {
        []
      }

  if stalls.since.has(stream) { pacer.cut_short(stream) }
  stalls.forget(stream, ending, pacer.now)
}

// Settles the streams that a departure has emptied, in the order given.
pub fn settle_deserted(edit pacer: Pacer, edit stalls: Stalls, streams: [StreamId]) {
  proved require backs_off_for_stalls(pacer, stalls)
  claim never panics
  claim backs_off_for_stalls(pacer, stalls)
  claim adds_endings(old stalls.notices, stalls.notices, :deserted, pacer.now)
  claim every s: StreamId {
    before = stage_of(old pacer, old stalls, s)
    stage_of(pacer, stalls, s)
      == if streams.has(s) { before.after_last_wait(pacer.now, pacer.interval()) } else { before }
  }

  for done, stream in streams {
    invariant every s: StreamId {
      before = stage_of(old pacer, old stalls, s)
      stage_of(pacer, stalls, s)
        == if streams[..done].has(s) {
          before.after_last_wait(pacer.now, pacer.interval())
        } else {
          before
        }
    }

    settle(edit pacer, edit stalls, stream, :deserted)
  }
}

// The streams of these reports that nobody waits on any more, in byte order.
pub fn emptied_streams(waitlist: Waitlist, reports: [Report]) -> List<StreamId> {
  claim every s: StreamId {
    result.has(s) == (reports.any(report => report.stream == s) and not waitlist.streams.has(s))
  }

  reports.map(report => report.stream).filter(stream => waitlist.waiting_on(stream) == 0).sorted()
}
