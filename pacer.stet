// Keeps each stream's upstream requests at least one interval apart.
//
// Sending a request opens a gap for its stream, and no other can be sent until that has been
// closed. A gap is either fixed, at one interval, or flexible. A flexible one may be longer, and
// can be cut short, so the throttler opens those for a stalled stream's back-off.
import ./ids { StreamId }
import ./timetable { Slot, Timetable }

pub type Interval = Duration where it > 0s

// An upstream request.
pub data Sent { stream: StreamId, at: MonotonicTime }

// A gap stays flexible until it's closed, even once it's been cut short. It keeps its turn, to find
// its slot in the timetable.
pub data FlexibleGap { length: Duration, turn: Size }

// How long each stream's gap is. This outlives the pacer, to say when a carried request is due.
pub data GapLengths { interval: Interval, flexible: Map<StreamId, FlexibleGap> = Map() }

pub fn GapLengths.of(self, stream: StreamId) -> Duration { @length(@flexible.get(stream)) }

// Forgets a gap that's being closed, and returns its length.
fn GapLengths.remove(edit self, stream: StreamId) -> Duration {
  @length(@flexible.swap_remove(stream))
}

fn GapLengths.length(self, flexible: FlexibleGap?) -> Duration { flexible?.length else @interval }

pub type Pacer {
  pub readonly lengths: GapLengths,
  pub readonly now: MonotonicTime = MonotonicTime.distant_past(),
  // When each open gap began.
  pub readonly open: Map<StreamId, MonotonicTime> = Map(),
  // The open gaps, in order.
  timetable: Timetable = Timetable(),
  // How many gaps have been opened at `now`.
  turns: Size = 0,
  // Every request that was ever allowed.
  pub readonly history: ProofOnly<List<Sent>> = proof_only([]),
}
  claim is_spaced(@history, @lengths.interval)

  // Each open gap began with a request.
  claim every stream, began in @open { @history.has(Sent { stream, at: began }) and began <= @now }
  claim every stream, gap in @lengths.flexible {
    @open.has(stream) and gap.length >= @lengths.interval
  }

  // A stream is only forgotten once its last request is a whole interval old.
  claim every sent in @history {
    if @open.get(sent.stream) is some(began) {
      sent.at <= began
    } else {
      @now - sent.at >= @lengths.interval
    }
  }

  // The timetable holds each open gap once.
  claim every stream, _ in @open {
    any slot: Slot { @timetable.has(slot) and slot.stream == stream }
  }

  claim every slot: Slot {
    if @timetable.has(slot) {
      @open.get(slot.stream) == slot.began
        and slot.end == end_in_micros(slot.began, @gap(slot.stream))
        and @timetable.has_fixed(slot) == not @lengths.flexible.has(slot.stream)
    }
  }

  claim every slot: Slot {
    if @timetable.has_flexible(slot) { @lengths.flexible.get(slot.stream)?.turn == slot.turn }
  }

  // So this count can't overflow.
  claim @turns <= @open.count((_, began) => began == @now)

pub fn Pacer.interval(self) -> Interval { @lengths.interval }

// When a gap ends, or none if there's no such time on the clock.
pub fn end_time(began: MonotonicTime, length: Duration) -> MonotonicTime? {
  time_of(end_in_micros(began, length))
}

fn micros_of(time: MonotonicTime) -> Int { (time - MonotonicTime.distant_past()).micros() }

fn end_in_micros(began: MonotonicTime, length: Duration) -> Int {
  micros_of(began) + length.micros()
}

fn time_of(micros: Int) -> MonotonicTime? {
  // The sum would clamp to an earlier time.
  if micros > micros_of(MonotonicTime.distant_future()) { return none }
  MonotonicTime.distant_past() + micros * 1us
}

// The length of the stream's open gap. Claims check GapLengths by this, so it's stated apart.
pub spec fn Pacer.gap(self, stream: StreamId) -> Duration {
  if @lengths.flexible.get(stream) is some(gap) { gap.length } else { @lengths.interval }
}

// No two requests for the same stream are less than one interval apart.
pub spec fn is_spaced(history: [Sent], interval: Duration) -> Bool {
  every later in 0..history.size {
    every earlier in 0..later {
      if history[earlier].stream == history[later].stream {
        history[later].at - history[earlier].at >= interval
      }
    }
  }
}

pub spec fn Pacer.is_same_for(self, before: Pacer, stream: StreamId) -> Bool {
  @open.get(stream) == before.open.get(stream)
    and @lengths.flexible.get(stream) == before.lengths.flexible.get(stream)
}

// How many gaps have ended, and are yet to be closed.
pub spec fn Pacer.ended_count(self) -> Int { @timetable.count_ended(micros_of(@now)) }

// `end` is the first time at which an open gap has ended, or none if none ever will have.
pub spec fn Pacer.ends_next_at(self, end: MonotonicTime?) -> Bool {
  if end is some(time) {
    is_never_late = every s, began in @open { time - began <= @gap(s) }
    is_never_early = any s, began in @open { time - began == @gap(s) }
    is_never_late and is_never_early
  } else {
    every s, began in @open { MonotonicTime.distant_future() - began < @gap(s) }
  }
}

pub fn Pacer.new(interval: Interval) -> Pacer { Pacer { lengths: GapLengths { interval } } }

pub fn Pacer.advance(edit self, now: MonotonicTime) {
  require now >= @now

  if now > @now { @turns = 0 }
  @now = now
}

// Returns whether a request for this stream may go upstream now, and if so opens its gap. That's
// a flexible one if it's given a length, and otherwise a fixed one.
pub fn Pacer.try_send(edit self, stream: StreamId, flexible_length: Duration? = none) -> Bool {
  proved require (flexible_length else @lengths.interval) >= @lengths.interval
  claim never panics
  claim result == not (old @open).has(stream)
  claim @history == if result { old @history + [Sent { stream, at: @now }] } else { old @history }
  claim @ended_count() == old @ended_count()
  claim every s: StreamId {
    if result and s == stream {
      @open.get(s) == @now and @lengths.flexible.get(s)?.length == flexible_length
    } else {
      @is_same_for(old self, s)
    }
  }

  if @open.has(stream) { return false }
  @open[stream] = @now
  slot = Slot {
    end: end_in_micros(@now, flexible_length else @lengths.interval),
    began: @now,
    turn: @turns,
    stream,
  }

  if flexible_length is some(length) {
    @lengths.flexible[stream] = FlexibleGap { length, turn: @turns }
    @timetable.add_flexible(slot)
  } else {
    @timetable.add_fixed(slot)
  }

  @turns += 1
  @history = proof_only(@history + [Sent { stream, at: @now }])
  true
}

// Cuts a flexible gap down to one interval, and closes it if that's already over.
pub fn Pacer.cut_short(edit self, stream: StreamId) {
  proved require @lengths.flexible.has(stream)
  claim never panics
  claim @gap(stream) == @lengths.interval
  claim @open.get(stream)
    == if @now - old @open[stream] >= @lengths.interval { none } else { old @open.get(stream) }
  claim every s: StreamId { s == stream or @is_same_for(old self, s) }

  began = @open[stream]
  FlexibleGap { length, turn } = @lengths.flexible[stream]
  slot = Slot { end: end_in_micros(began, length), began, turn, stream }
  @timetable.remove_flexible(slot)
  if @now - began >= @lengths.interval {
    @open.swap_remove(stream)
    @lengths.flexible.swap_remove(stream)
  } else {
    @lengths.flexible[stream].length = @lengths.interval
    @timetable.add_flexible(Slot { ..slot, end: end_in_micros(began, @lengths.interval) })
  }
}

// Closes the first gap to end if it has ended, and returns its stream and its length.
pub fn Pacer.close_ended(edit self) -> (StreamId, Duration)? {
  claim never panics
  claim (result is none) == every s, began in old @open { @now - began < (old self).gap(s) }
  claim if result is not none { @ended_count() == old @ended_count() - 1 }
  claim if result is some((stream, length)) {
    length == (old self).gap(stream)
      and (old @open).get(stream) is some(began)
      and @now - began >= length
      and not @open.has(stream)
  }

  claim every s: StreamId { result?.0 == s or @is_same_for(old self, s) }

  if (try @timetable.first_end()) > micros_of(@now) { return none }
  slot = try @timetable.pop_first()

  // The other streams keep their slots.
  prove every other: Slot {
    other == slot or @timetable.has(other) == (old @timetable).has(other)
  }

  @open.swap_remove(slot.stream)
  length = @lengths.remove(slot.stream)
  (slot.stream, length)
}

// When the first open gap ends, or none if there's no such time on the clock.
pub fn Pacer.next_end(self) -> MonotonicTime? {
  claim @ends_next_at(result)

  time_of(try @timetable.first_end())
}
