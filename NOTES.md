# Notes

## Open questions about the spec
1. **Does riding upstream end a request?** SPEC.md lists it as one of three endings, but its count
   of waiting viewers subtracts only the answered and the dropped, and it has waiting requests sent
   again. So here a request that has ridden upstream is still waiting, and rides again in each
   interval until it's answered or dropped. Riding is its reported ending, `carried`, only if it's
   still waiting when the throttler is closed or the trace ends.
2. **What if a waiting viewer asks again?** If that counted as a request received, one viewer would
   be two "waiting viewers". So here it's a *repeat* of the same request. It's counted apart from
   the requests received, it's shown in that request's report, and the wait runs from the first ask.
3. **What about a viewer of several streams?** It counts as one waiting viewer for each stream that
   it's waiting on. When it leaves, all of those requests are dropped.
4. **Must the rules hold from one throttler to the next?** Here they hold for one throttler. A new
   one knows nothing of a closed one's intervals, so if it's given a carried request 1 ms after that
   stream was asked for, it sends again. `close` returns the intervals in `last_sent`, for the
   caller to wait out. The alternative is a call that starts a throttler from another's `Handover`.
5. **Should a request go upstream by itself when `tick` is overdue?** Here a request that arrives
   after its stream's interval has ended, but before `tick` is called, is held until that `tick`.
   So a forwarder that never ticks asks for each stream only once. The alternative is to send such a
   request at once.

## Rules that must always hold
1. A sender never gets two requests for the same stream less than one interval apart.
2. No request is lost or reported twice. Each is reported once, as answered, dropped or carried.
3. A keyframe answers everyone who was waiting on its stream, and nobody else.
4. A request is dropped only because its own viewer left.
5. Nobody waits unheard. While a viewer waits, its stream is asked for again whenever an interval
   ends, and a stream that nobody waits on is never asked for.
6. The number of waiting viewers equals the requests received, minus those answered and dropped.
7. A timer that follows `next_tick` is never late and never spins.
8. A replay prints each upstream request and each report once, and its totals count those lines.
   A carried request rides upstream after the trace's end.

## Other rules
- An interval starts when a request goes upstream. The next may go exactly one interval later.
- A keyframe or a departure doesn't shorten an interval, so a request just after one is held.
- A keyframe answers only the requests that came before it.
- A late `tick` sends one request for each stream, and doesn't make up for missed intervals.
- `next_tick` gives no time for an interval that would end beyond the clock's range.
- The throttler never gives up. If a stream is dead, it's asked for until its viewers leave.
- A keyframe or a departure that nobody was waiting for is ignored. A viewer who left may ask again.
- In a replay, an interval that ends at the time of an event ends first. Events with the same time
  happen in the order of their lines.
- Requests that end together are printed longest wait first, and then by stream and viewer.
- Names in a trace are UTF-8 words, and are compared byte for byte. They can't have control
  characters, line or paragraph separators, or marks that change the direction of text.
- Lines end with LF or CR LF. One with a CR between its words is refused, even if it's a comment.
- A bad line stops a replay. What was printed stands, and there are no carried lines or totals.
