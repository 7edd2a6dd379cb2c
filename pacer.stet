// Keeps each stream's upstream requests at least one interval apart.
//
// Sending a request opens a gap for its stream, and no other can be sent until that has been
// closed. A gap is one interval long, unless the request backs off.
import ./ids { StreamId }
import ./timetable { Slot, Timetable }

pub type Interval = Duration where it > 0s

// An upstream request.
pub data Sent { stream: StreamId, at: MonotonicTime }

pub data Gap {
  began: MonotonicTime,
  length: Duration,
  turn: Size,         // This orders the gaps that began at the same time.
  is_flexible: Bool,  // It was opened with a back-off.
}

pub type Pacer {
  pub readonly interval: Interval,
  pub readonly now: MonotonicTime = MonotonicTime.distant_past(),
  pub readonly open: Map<StreamId, Gap> = Map(),
  // The same gaps, in order.
  timetable: Timetable = Timetable(),
  // How many gaps have been opened at `now`.
  turns: Size = 0,
  // Every request that was ever allowed.
  pub readonly history: ProofOnly<List<Sent>> = proof_only([]),
}
  claim is_spaced(@history, @interval)

  // Each open gap began with a request.
  claim every stream, gap in @open { @history.has(Sent { stream, at: gap.began }) }
  claim every _, gap in @open { gap.began <= @now and gap.length >= @interval }
  claim every _, gap in @open { gap.is_flexible or gap.length == @interval }

  // A stream is only forgotten once its last request is a whole interval old.
  claim every sent in @history {
    if @open.get(sent.stream) is some(gap) {
      sent.at <= gap.began
    } else {
      @now - sent.at >= @interval
    }
  }

  // The timetable holds each open gap once.
  claim @timetable.size() == @open.size
  claim every stream, gap in @open { @timetable.has(slot_of(stream, gap)) }
  claim every slot: Slot {
    if @timetable.has(slot) {
      @open.get(slot.stream) is some(gap)
        and slot == slot_of(slot.stream, gap)
        and @timetable.has_flexible(slot) == gap.is_flexible
        and @timetable.has_fixed(slot) != gap.is_flexible
    }
  }

  // So this count can't overflow.
  claim @turns <= @open.count((_, gap) => gap.began == @now)

// When the gap ends, or none if there's no such time on the clock.
pub fn Gap.end(self) -> MonotonicTime? { time_of(micros_of(@began) + @length.micros()) }

fn slot_of(stream: StreamId, gap: Gap) -> Slot {
  Slot { end: micros_of(gap.began) + gap.length.micros(), began: gap.began, turn: gap.turn, stream }
}

fn micros_of(time: MonotonicTime) -> Int { (time - MonotonicTime.distant_past()).micros() }

fn time_of(micros: Int) -> MonotonicTime? {
  // The sum would clamp to an earlier time.
  if micros > micros_of(MonotonicTime.distant_future()) { return none }
  MonotonicTime.distant_past() + micros * 1us
}

// No two requests for the same stream are less than one interval apart.
pub spec fn is_spaced(history: [Sent], interval: Duration) -> Bool {
  every later in 0..history.size {
    every earlier in 0..later {
      if history[earlier].stream == history[later].stream {
        history[later].at - history[earlier].at >= interval
      }
    }
  }
}

// How many gaps have ended, and are yet to be closed.
pub spec fn Pacer.ended_count(self) -> Int {
  @open.count((_, gap) => @now - gap.began >= gap.length)
}

// `end` is the first time at which an open gap has ended, or none if none ever will have.
pub spec fn Pacer.ends_next_at(self, end: MonotonicTime?) -> Bool {
  if end is some(time) {
    is_never_late = every _, gap in @open { time - gap.began <= gap.length }
    is_never_early = any _, gap in @open { time - gap.began == gap.length }
    is_never_late and is_never_early
  } else {
    every _, gap in @open { MonotonicTime.distant_future() - gap.began < gap.length }
  }
}

pub fn Pacer.new(interval: Interval) -> Pacer { Pacer { interval } }

pub fn Pacer.advance(edit self, now: MonotonicTime) {
  require now >= @now

  if now > @now { @turns = 0 }
  @now = now
}

// Returns whether a request for this stream may go upstream now, and if so opens its gap. That's
// `back_off` long, or else one interval.
pub fn Pacer.try_send(edit self, stream: StreamId, back_off: Duration? = none) -> Bool {
  proved require (back_off else @interval) >= @interval
  claim result == not (old @open).has(stream)
  claim @history == if result { old @history + [Sent { stream, at: @now }] } else { old @history }
  claim @ended_count() == old @ended_count()

  if @open.has(stream) { return false }
  is_flexible = back_off is not none
  gap = Gap { began: @now, length: back_off else @interval, turn: @turns, is_flexible }
  @open[stream] = gap
  slot = slot_of(stream, gap)
  if is_flexible { @timetable.add_flexible(slot) } else { @timetable.add_fixed(slot) }
  @turns += 1
  @history = proof_only(@history + [Sent { stream, at: @now }])
  true
}

// Cuts a back-off's gap down to one interval, and closes it if that's already over.
pub fn Pacer.end_back_off(edit self, stream: StreamId) {
  proved require @open.get(stream) is some(gap) and gap.is_flexible

  gap = @open[stream]
  @timetable.remove_flexible(slot_of(stream, gap))
  if @now - gap.began >= @interval {
    @open.swap_remove(stream)
  } else {
    shorter = Gap { ..gap, length: @interval }
    @open[stream] = shorter
    @timetable.add_flexible(slot_of(stream, shorter))
  }
}

// Closes the first gap to end if it has ended, and returns its stream and its length.
pub fn Pacer.close_ended(edit self) -> (StreamId, Duration)? {
  claim (result is none) == every _, gap in old @open { @now - gap.began < gap.length }
  claim if result is not none { @ended_count() == old @ended_count() - 1 }

  if (try @timetable.first_end()) > micros_of(@now) { return none }
  slot = try @timetable.pop_first()
  gap = @open.swap_remove(slot.stream) else panic("each slot has an open gap")
  (slot.stream, gap.length)
}

// When the first open gap ends, or none if there's no such time on the clock.
pub fn Pacer.next_end(self) -> MonotonicTime? {
  claim @ends_next_at(result)

  time_of(try @timetable.first_end())
}
