# Notes

## Open questions about the spec
1. **Does riding upstream end a request?** SPEC.md lists it as one of three endings, but its count
   of waiting viewers subtracts only the answered and the dropped, and it has waiting requests sent
   again. So here a request that has ridden upstream is still waiting, and rides again in each
   interval until it's answered or dropped. Riding is its reported ending, `carried`, only if it's
   still waiting when the throttler is closed or the trace ends.
2. **What if a waiting viewer asks again?** If that counted as a request received, one viewer would
   be two "waiting viewers". So here it's a *repeat* of the same request. It's counted apart from
   the requests received, it's shown in that request's report, and the wait runs from the first ask.
3. **What about a viewer of several streams?** It counts as one waiting viewer for each stream that
   it's waiting on. When it leaves, all of those requests are dropped.

## Rules that must always hold
1. A sender never gets two requests for the same stream less than one interval apart.
2. No request is lost or reported twice. Each is reported once, as answered, dropped or carried.
3. A keyframe answers everyone who was waiting on its stream, and nobody else.
4. A request is dropped only because its own viewer left.
5. Nobody waits unheard. While a viewer waits, its stream is asked for again whenever an interval
   ends, and a stream that nobody waits on is never asked for.
6. The number of waiting viewers equals the requests received, minus those answered and dropped.
