// Holds each request from when it's received until it's reported, and keeps the totals.
import maps
import ./ids { StreamId, ViewerId }
import ./pending { Ending, Pending, Report, count_one }
import ./viewer_index { ViewerIndex }

// A repeat is an ask from a viewer who was already waiting. It isn't counted in `received`.
pub data Totals { received: Size = 0, answered: Size = 0, dropped: Size = 0, repeats: Size = 0 }

pub type Waitlist {
  pub readonly streams: Map<StreamId, Map<ViewerId, Pending>> = Map(),
  pub readonly totals: Totals = Totals {},
  // The streams that each viewer waits on, so that a departure needn't search them all.
  by_viewer: ViewerIndex = ViewerIndex(),
}
  claim maps.sum(@streams, viewers => viewers.size)
    == @totals.received - @totals.answered - @totals.dropped

  // A stream is listed only while someone waits on it.
  claim every _, viewers in @streams { viewers.size > 0 }

  claim every stream: StreamId, viewer: ViewerId {
    @by_viewer.has(viewer, stream)
      == (@streams.get(stream) is some(viewers) and viewers.has(viewer))
  }

// All that's known of a waiting request: when its viewer first asked, and how many times in all.
pub spec data Wait { since: MonotonicTime, asks: Int }

// The viewer's wait on the stream, or none if it isn't waiting.
pub spec fn Waitlist.wait(self, stream: StreamId, viewer: ViewerId) -> Wait? {
  if @streams.get(stream) is some(viewers) and viewers.get(viewer) is some(request) {
    Wait { since: request.asked_at, asks: request.repeats + 1 }
  } else {
    none
  }
}

// What a wait becomes when its viewer asks at `now`.
pub spec fn after_ask(before: Wait?, now: MonotonicTime) -> Wait {
  if before is some(wait) {
    Wait { ..wait, asks: wait.asks + 1 }
  } else {
    Wait { since: now, asks: 1 }
  }
}

pub spec fn times_reported(reports: [Report], stream: StreamId, viewer: ViewerId) -> Int {
  reports.count(report => report.stream == stream and report.viewer == viewer)
}

// The reports account for the change from `before` to `after`. Each request that stopped waiting
// is reported once, and nothing else is reported.
pub spec fn reports_each_once(before: Waitlist, after: Waitlist, reports: [Report]) -> Bool {
  every stream: StreamId, viewer: ViewerId {
    times_reported(reports, stream, viewer)
      == if before.wait(stream, viewer) is not none and after.wait(stream, viewer) is none {
        1
      } else {
        0
      }
  }
}

// Each report has this ending, and says how long its viewer had waited by `now`, and how often it
// had asked again.
pub spec fn Waitlist.ended_as(self, reports: [Report], ending: Ending, now: MonotonicTime) -> Bool {
  every report in reports {
    report.ending == ending
      and @wait(report.stream, report.viewer) is some(wait)
      and report.waited == now - wait.since
      and report.repeats == wait.asks - 1
  }
}

pub fn Waitlist.new() -> Waitlist { Waitlist {} }

pub fn Waitlist.waiting_on(self, stream: StreamId) -> Size {
  claim (result > 0) == any v: ViewerId { @wait(stream, v) is not none }

  if @streams.get(stream) is some(viewers) { viewers.size } else { 0 }
}

// Counts the viewers who are waiting, once for each stream that they wait on.
pub fn Waitlist.waiting(self) -> Size {
  claim result == maps.sum(@streams, viewers => viewers.size)

  Size(@totals.received - @totals.answered - @totals.dropped)
}

pub fn Waitlist.add(edit self, stream: StreamId, viewer: ViewerId, now: MonotonicTime) {
  claim @wait(stream, viewer) == after_ask((old self).wait(stream, viewer), now)
  claim every s: StreamId, v: ViewerId {
    (s == stream and v == viewer) or @wait(s, v) == (old self).wait(s, v)
  }

  claim @totals
    == if (old self).wait(stream, viewer) is none {
      Totals { ..old @totals, received: old @totals.received + 1 }
    } else {
      Totals { ..old @totals, repeats: old @totals.repeats + 1 }
    }

  if not @streams.has(stream) { insert_new(edit @streams, stream, Map()) }
  edit viewers = @streams[stream]
  if edit viewers.get(viewer) is some(request) {
    request.repeat()
    count_one(edit @totals.repeats)
    return
  }

  insert_new(edit viewers, viewer, Pending(now))
  @by_viewer.add(viewer, stream)
  count_one(edit @totals.received)
}

// Ends every request on the stream as answered.
pub fn Waitlist.answer(edit self, stream: StreamId, now: MonotonicTime) -> List<Report> {
  claim every s: StreamId, v: ViewerId {
    @wait(s, v) == if s == stream { none } else { (old self).wait(s, v) }
  }

  claim reports_each_once(old self, self, result)
  claim (old self).ended_as(result, :answered, now)
  claim @totals == Totals { ..old @totals, answered: old @totals.answered + result.size }

  viewers = @streams.swap_remove(stream) else return []
  @by_viewer.remove_all(viewers.keys(), stream)
  @totals.answered += viewers.size
  finish_all(stream, viewers, :answered, now)
}

// Ends every request of the viewer's as dropped.
pub fn Waitlist.drop_viewer(edit self, viewer: ViewerId, now: MonotonicTime) -> List<Report> {
  claim every s: StreamId, v: ViewerId {
    @wait(s, v) == if v == viewer { none } else { (old self).wait(s, v) }
  }

  claim reports_each_once(old self, self, result)
  claim (old self).ended_as(result, :dropped, now)
  claim @totals == Totals { ..old @totals, dropped: old @totals.dropped + result.size }
  claim every s: StreamId {
    (old @streams).has(s) == (@streams.has(s) or result.any(report => report.stream == s))
  }

  var reports = List<Report>()
  streams = @by_viewer.streams_of(viewer)
  for done, stream in streams {
    invariant every s: StreamId, v: ViewerId {
      @wait(s, v)
        == if v == viewer and streams[..done].has(s) { none } else { (old self).wait(s, v) }
    }

    invariant reports_each_once(old self, self, reports)
    invariant (old self).ended_as(reports, :dropped, now)

    reports.push(@drop_one(stream, viewer, now))
  }

  reports
}

fn Waitlist.drop_one(edit self, stream: StreamId, viewer: ViewerId, now: MonotonicTime) -> Report {
  proved require @wait(stream, viewer) is not none
  claim never panics
  claim every s: StreamId, v: ViewerId {
    @wait(s, v) == if s == stream and v == viewer { none } else { (old self).wait(s, v) }
  }

  claim result.stream == stream
    and result.viewer == viewer
    and (old self).ended_as([result], :dropped, now)
  claim @totals == Totals { ..old @totals, dropped: old @totals.dropped + 1 }

  request = @streams[stream].swap_remove(viewer) else panic("the viewer is waiting")
  if @streams[stream].is_empty() {
    nobody = @streams.swap_remove(stream) else panic("the stream is listed")
    nobody.drop_empty()
  }

  @by_viewer.remove(viewer, stream)
  @totals.dropped += 1
  request.finish(stream, viewer, :dropped, now)
}

// Ends every request that's left as carried.
pub fn Waitlist.close(take self, now: MonotonicTime) -> List<Report> {
  claim every s: StreamId, v: ViewerId {
    times_reported(result, s, v) == if (old self).wait(s, v) is none { 0 } else { 1 }
  }

  claim (old self).ended_as(result, :carried, now)
  claim result.size == old @totals.received - old @totals.answered - old @totals.dropped

  var reports = List<Report>()
  Waitlist { streams, .. } = take self
  for done, (stream, viewers) in take streams.into_list() {
    invariant reports.size == (old @streams).entry_list()[..done].sum(entry => entry.value.size)
    invariant every s: StreamId, v: ViewerId {
      is_done = (old @streams).position(s) is some(position) and position < done
      times_reported(reports, s, v)
        == if is_done and (old self).wait(s, v) is not none { 1 } else { 0 }
    }

    reports.append(finish_all(stream, viewers, :carried, now))
  }

  reports
}

fn finish_all(
  stream: StreamId,
  take viewers: Map<ViewerId, Pending>,
  ending: Ending,
  now: MonotonicTime,
) -> List<Report> {
  claim result.size == old viewers.size
  claim every s: StreamId, v: ViewerId {
    times_reported(result, s, v) == if s == stream and (old viewers).has(v) { 1 } else { 0 }
  }

  claim every report in result {
    report.stream == stream
      and report.ending == ending
      and (old viewers).get(report.viewer) is some(request)
      and report.waited == now - request.asked_at
      and report.repeats == request.repeats
  }

  var reports = List<Report>()
  for (viewer, request) in take viewers.into_list() {
    reports.push(request.finish(stream, viewer, ending, now))
  }

  reports
}

// `map[key] = value` could overwrite a token, so it isn't allowed for these maps.
fn insert_new<K: Key, V: Any>(edit map: Map<K, V>, take key: K, take value: V) {
  proved require not map.has(key)
  claim never panics

  if take map.put(key, value) is some(_replaced) { panic("the key is new") }
}
