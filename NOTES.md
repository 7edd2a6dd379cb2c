# Notes

## Open questions about the spec
None.

## Rules that must always hold
1. A sender never gets two requests for the same stream less than one interval apart.
2. No request is lost or reported twice. Each is reported once, as answered, dropped or carried.
3. A keyframe answers everyone who was waiting on its stream, and nobody else.
4. A request is dropped only because its own viewer left.
5. Nobody waits unheard. With ticks on time, a stream that has a waiting viewer never goes unasked
   for longer than the interval, or the maximum interval if it's stalled. A stream that nobody waits
   on is never asked for.
6. The number of waiting viewers equals the requests received, minus those answered and dropped.
7. A timer that follows `next_tick` is never late and never spins.
8. Each stall is reported once when it begins and once when it ends, and a stream is stalled only
   while someone waits on it.
9. Given the same events, the stall settings never change how or when a request ends.
10. After a reconnect, that stream's viewers never sit out the old back-off. The reconnect ends no
    wait and no stall, and changes nothing for any other stream.
11. A forwarder that follows README.md's examples keeps rule 1 and doesn't panic, however late its
    timer is.
12. A replay prints each upstream request and each report once, and its totals count those lines.
    A carried request rides upstream after the trace's end.
13. A replay that finishes warns exactly when its last line is an event with no LF. Its report and
    exit code are the same as with the LF.
14. A name with a special space is never replayed.

## Other rules
These are the ones that neither SPEC.md nor README.md gives.

### Requests and gaps
- A keyframe, a departure or a reconnect that nobody was waiting for is ignored, and isn't
  remembered. So a keyframe answers only earlier requests, and a viewer who left may ask again.
- A request may go exactly when its stream's gap ends. A keyframe or a departure never makes a gap
  less than one interval, so a request just after one may be held.
- A request that arrives while its stream's `tick` is overdue is held until that `tick`. But if a
  stall ends while its `tick` is overdue, and an interval has passed, the next request goes at once.
- Reconnects that come while a request is held all share it, and it's an ordinary upstream request.
- The throttler never gives up. A dead stream is asked for until its viewers leave, and one whose
  stall has ended may stall again.

### Ticks
- A late `tick` sends one request for each stream, and doesn't make up for missed intervals. That
  counts once toward a stall, and any stall and the next gap date from the `tick`.
- Streams are asked for in the order in which their gaps end. Those whose gaps end together go in
  the order in which they were last asked for.
- `next_tick` doesn't wake for a stream inside its gap, and gives no time for a gap that would end
  beyond the clock's range.

### Reading a trace
- Events with the same time happen in the order of their lines.
- Lines end with LF or CR LF. One with a CR between its words is refused, even if it's a comment. A
  last event that ends in CR alone has no LF, so it gets the warning, which follows the report.
- A byte-order mark is skipped only at the start of the trace, and a time may have leading zeros.
- Names are UTF-8 words. They can't have control characters, line or paragraph separators, or marks
  that change the direction of text. If a line's names have both one of those and a special space,
  the message is about the space.
- A special space never separates words. A comment may have any, and needn't be UTF-8.
- A bad line leaves what was already printed, and no `unresolved` lines follow it.

### The report
- Requests that end together with equal waits are printed in byte order of stream, and then of
  viewer.
- A `stalled` line comes just before its stream's `upstream` line. The lines that end stalls follow
  all of that event's answered, dropped or carried lines, in byte order of stream.
- With stalls on, the totals end with the number of stalls begun. Reconnects have no count there.
