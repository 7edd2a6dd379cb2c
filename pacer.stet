// Keeps each stream's upstream requests at least one interval apart.
//
// Sending a request opens an interval for its stream, and no other can be sent until that has been
// closed. All intervals have the same length, so they end in the order in which they were opened,
// and a plain queue does the work of a timer heap.
import ./ids { StreamId }

pub type Interval = Duration where it > 0s

// An upstream request.
pub data Sent { stream: StreamId, at: MonotonicTime }

pub type Pacer {
  pub readonly interval: Interval,
  pub readonly now: MonotonicTime = MonotonicTime.distant_past(),
  // When each open interval began.
  pub readonly open: Map<StreamId, MonotonicTime> = Map(),
  // The same intervals, oldest first.
  queue: Deque<Sent> = Deque(),
  // Every request that was ever allowed.
  pub readonly history: ProofOnly<List<Sent>> = proof_only([]),
}
  claim is_spaced(@history, @interval)

  // Each open interval began with a request.
  claim every stream, began in @open { @history.has(Sent { stream, at: began }) }

  // A stream is only forgotten once its last request is a whole interval old.
  claim every sent in @history {
    if @open.get(sent.stream) is some(began) {
      sent.at <= began
    } else {
      @now - sent.at >= @interval
    }
  }

  // The queue holds each open interval once, in order.
  claim every sent in @queue.items() { @open.get(sent.stream) == sent.at and sent.at <= @now }
  claim every stream, _ in @open { @queue.items().any(sent => sent.stream == stream) }
  claim is_oldest_first(@queue.items())

spec fn is_oldest_first(queue: [Sent]) -> Bool {
  every later in 0..queue.size {
    every earlier in 0..later {
      queue[earlier].stream != queue[later].stream and queue[earlier].at <= queue[later].at
    }
  }
}

// No two requests for the same stream are less than one interval apart.
pub spec fn is_spaced(history: [Sent], interval: Duration) -> Bool {
  every later in 0..history.size {
    every earlier in 0..later {
      if history[earlier].stream == history[later].stream {
        history[later].at - history[earlier].at >= interval
      }
    }
  }
}

// How many intervals have ended, and are yet to be closed.
pub spec fn Pacer.ended_count(self) -> Int {
  @queue.items().count(sent => @now - sent.at >= @interval)
}

// `end` is the first time at which an open interval has ended, or none if none ever will have.
pub spec fn Pacer.ends_next_at(self, end: MonotonicTime?) -> Bool {
  if end is some(time) {
    is_never_late = every _, began in @open { time - began <= @interval }
    is_never_early = any _, began in @open { time - began == @interval }
    is_never_late and is_never_early
  } else {
    every _, began in @open { MonotonicTime.distant_future() - began < @interval }
  }
}

pub fn Pacer.new(interval: Interval) -> Pacer { Pacer { interval } }

pub fn Pacer.advance(edit self, now: MonotonicTime) {
  require now >= @now

  @now = now
}

// Returns whether a request for this stream may go upstream now, and if so opens its interval.
pub fn Pacer.try_send(edit self, stream: StreamId) -> Bool {
  claim result == not (old @open).has(stream)
  claim @history == if result { old @history + [Sent { stream, at: @now }] } else { old @history }
  claim @ended_count() == old @ended_count()

  if @open.has(stream) { return false }
  @open[stream] = @now
  @queue.push_back(Sent { stream, at: @now })
  @history = proof_only(@history + [Sent { stream, at: @now }])
  true
}

// Closes the oldest interval if it has ended, and returns its stream.
pub fn Pacer.close_ended(edit self) -> StreamId? {
  claim (result is none) == every _, began in old @open { @now - began < @interval }
  claim if result is not none { @ended_count() == old @ended_count() - 1 }

  // Adding the interval to a time could clamp, but the difference of two times is exact.
  if @now - (try @queue.first()).at < @interval { return none }
  oldest = try @queue.pop_front()
  @open.swap_remove(oldest.stream)
  oldest.stream
}

// When the oldest open interval ends, or none if there's no such time on the clock.
pub fn Pacer.next_end(self) -> MonotonicTime? {
  claim @ends_next_at(result)

  began = (try @queue.first()).at

  // The sum would clamp to a time at which the interval hasn't ended.
  if MonotonicTime.distant_future() - began < @interval { return none }
  began + @interval
}
