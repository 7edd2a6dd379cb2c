# Notes

## Open questions about the spec
None.

## Rules that must always hold
1. A sender never gets two requests for the same stream less than one interval apart.
2. No request is lost or reported twice. Each is reported once, as answered, dropped or carried.
3. A keyframe answers everyone who was waiting on its stream, and nobody else.
4. A request is dropped only because its own viewer left.
5. Nobody waits unheard. With ticks on time, a stream that has a waiting viewer never goes unasked
   for longer than the interval, or the maximum interval if it's stalled. A stream that nobody waits
   on is never asked for.
6. The number of waiting viewers equals the requests received, minus those answered and dropped.
7. A timer that follows `next_tick` is never late and never spins.
8. A replay prints each upstream request and each report once, and its totals count those lines.
   A carried request rides upstream after the trace's end.
9. Each stall is reported once when it begins and once when it ends, and a stream is stalled only
   while someone waits on it.
10. Given the same events, the stall settings never change how or when a request ends.
11. After a reconnect, that stream's viewers never sit out the old back-off.
12. A reconnect ends no wait and no stall, and changes nothing for any other stream.
13. A forwarder that follows README.md's examples keeps rule 1 and doesn't panic, however late its
    timer is.
14. A replay that finishes warns exactly when its last line is an event with no LF. The warning
    changes neither the report nor the exit code.
15. A name with a special space is never replayed, and that refusal changes no other trace's report
    or exit code.

## Other rules
- Riding upstream doesn't end a wait. A request is `carried` only if it's still waiting when the
  throttler is closed or the trace ends.
- A waiting viewer's second ask is a repeat. It isn't counted as received, and the wait runs from
  the first ask.
- A viewer counts once for each stream that it waits on.
- The rules hold for one throttler. A new one knows nothing of a closed one's gaps or stalls.
- A request that arrives while its stream's `tick` is overdue is held until that `tick`. But if a
  stall ends while its `tick` is overdue, and an interval has passed, the next request goes at once.
- A gap starts when a request goes upstream, and the next may go exactly when it ends. It's one
  interval long unless the stream is stalled.
- A keyframe or a departure never makes a gap less than one interval, so a request just after one
  may be held.
- A keyframe answers only the requests that came before it.
- A late `tick` sends one request for each stream, and doesn't make up for missed intervals. That
  counts once toward a stall, and any stall and the next gap date from the `tick`.
- Streams are asked for in the order in which their gaps end. Those whose gaps end together go in
  the order in which they were last asked for.
- `next_tick` doesn't wake for a stream inside its gap, and gives no time for a gap that would end
  beyond the clock's range.
- The throttler never gives up. If a stream is dead, it's asked for until its viewers leave.
- A keyframe or a departure that nobody was waiting for is ignored. A viewer who left may ask again.
- In a replay, a gap that ends at the time of an event ends first. Events with the same time
  happen in the order of their lines.
- Requests that end together are printed longest wait first, and then by stream and viewer.
- Names in a trace are UTF-8 words, and are compared byte for byte. They can't have control
  characters, line or paragraph separators, or marks that change the direction of text.
- If a line's names have both one of those and a special space, the message is about the space. A
  special space never separates words, and a comment may have any.
- Lines end with LF or CR LF. One with a CR between its words is refused, even if it's a comment.
- A last event that ends in CR alone has no LF, so it gets the warning, which follows the report.
- A bad line stops a replay. What was printed stands, and there are no carried lines, unresolved
  lines or totals.

### Stalls
- Stalls are off unless "stall after" is set, from 1 to 1,000,000. The maximum interval needs it,
  runs from the interval to 10^14 ms, and defaults to the interval.
- A stream's upstream requests are counted since it last had nobody waiting. If its interval ends
  with someone waiting and that count at "stall after", it stalls, and is still asked for then.
- The gap after that request is two intervals. Each later one is twice the last, and none exceeds
  the maximum. Requests during a stall are held, and don't shorten the gap. A reconnect does.
- A stall ends as recovered at a keyframe, as deserted when its last waiting viewer leaves, or as
  unresolved at the close. The stream may stall again later.
- A recovery or a desertion shrinks the gap to one interval from the last upstream request. If
  that's already over, the next request goes at once, even if a `tick` was overdue.
- A `stalled` line comes just before its stream's `upstream` line. The lines that end stalls follow
  all of that event's answered, dropped or carried lines, in byte order of stream.
- "rides upstream at" is the end of the stream's present gap.
- With stalls on, the totals line ends with the number of stalls begun.

### Reconnects
- If anyone waits on a stream that reconnects, it's asked for as soon as rule 1 allows: at once, or
  else one interval after its last request.
- The one exception is a stream that isn't stalled, and reconnects while its `tick` is overdue. That
  `tick` asks for it.
- That's an ordinary upstream request. Reconnects that come before it goes all share it.
- If the stream is stalled, the gap after that request is two intervals, and later ones double. None
  exceeds the maximum.
- A reconnect doesn't reset the count toward a stall, so a sender that keeps reconnecting without a
  keyframe still stalls.
- A reconnect that nobody was waiting for sends nothing, and isn't remembered.
- A reconnect has no line of its own in a replay, and no count in the totals.
