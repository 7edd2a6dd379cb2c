# Reviews

## 2027-01-07, at c2e76fd (reconnects)
**No bug found.**

### What was tried
- The command, against a model written for this review, on 20,000 random traces. They had stalls on
  and off, many ties, bursts of reconnects, and times up to 10^14. Every output was the same.
- The library, from another project, against a second model on 20,000 random runs. They had early,
  late and missing ticks, notices taken late, intervals from 1 microsecond to the largest, and times
  at the clock's end. Every verdict, report, notice, `next_tick` and `Closing.due` was the same.
- Odd traces: empty, a byte-order mark, CR and CR LF, tabs, emoji and Persian names, names such as
  `request` and `#x`, bad UTF-8, a 100 MB line, and the command's own output. Also a link, a slow
  pipe, a folder, closed input and output, and bad options.
- Size: a million viewers of one stream took 1 s, and a million stalled streams took 7 s and 782 MB.
  Three million reconnects among 200,000 stalled streams took 7 s. Three million short-lived streams
  took 8 s and only 13 MB.

### For the owner to decide
These all follow the rules as written, but could hurt a user.
1. **Viewers who leave and come back can hide a dead sender.** With `--interval 100 --stall-after
   2`, Ann asks for `cam` at 0, leaves at 150, 350, 550 and 750, and asks again 10 ms after each but
   the last. Eight requests go unanswered and nothing stalls, since the count restarts when nobody
   waits. Had she stayed, it would have stalled at 200.
2. **A sender that keeps reconnecting gets no back-off.** With `--interval 500 --stall-after 2
   --max-interval 8000`, one that reconnects every 50 ms is asked 121 times in a minute, and a
   silent one 12 times. Its stall is still reported.
3. **A reconnect waits for an overdue `tick`, unless the stream is stalled.** This is NOTES.md's
   open question. With an interval of 100, a request at 0 and a reconnect at 150, the verdict is
   `:held`, and the new connection isn't asked until the late `tick` comes.
4. **A trace that's cut off inside its last name is replayed with no warning.** If `0 request camera
   ann` is followed by `50 keyframe cam` and no line ending, Ann is `carried` and not `answered`,
   and the exit code is 0.
5. **One stray time can fill a disk.** With `--interval 500`, `0 request cam ann` and then
   `1800000000000 keyframe cam` (a wall-clock time) call for 3.6 billion `upstream` lines. It had
   printed 1.8 GB when it was stopped after 10 s.
6. **Two mistakes in a forwarder are panics, and its waiting requests then go unreported.** One is a
   time that's 1 microsecond earlier than the last call's. The other is plain `close` with stalls
   on, which only shows at shutdown.
7. **A new throttler knows nothing of a closed one's gaps.** With an interval of 100, the old one
   said to ask for `cam` at 0, and its replacement said so at 10. The forwarder has to hold that
   request back itself, by `handover.last_sent`.

### What README.md calls proved
One gap wasn't named. It's only tested that `--interval` and `--max-interval` reach the throttler as
given, since the command's claims use them only as bounds on a gap. In a scratch copy, the claims of
`replay_trace` were still proved when it ignored `--max-interval`, and when it passed that as the
interval.

## 2027-01-07, at b8404ca (second review)
**No bug found.** This review looked where the one above didn't.

### What was tried
- Related runs of the command, on 4,000 random traces of up to 40 streams. Without reconnects, the
  output was the same as at 0a57e32, before they were added. A stream's lines were the same with the
  other streams taken out. Stall settings and reconnects changed no request's ending. Doubled
  keyframes and departures, and events for unknown names, changed nothing. Scaling the times up to
  10^14 only scaled the output. On 1,000 of them, each "rides upstream at" came true when the trace
  was made longer.
- Input and output that go wrong: signals, a reset connection, non-blocking pipes, a terminal,
  writes cut short, and a reader or a writer that paused for up to two minutes. Each gave the whole
  report or a failing exit code. A trace that was renamed, replaced or deleted while in use was
  replayed in full, and one that was emptied gave exit code 2. See also case 9.
- Other spellings of the options, numbers past 2^64, odd file names, NUL bytes and joined traces.
- Loads that shrink or churn, such as 300,000 stalls followed by as many short ones, and 1,000
  viewers on each of 1,000 streams. Also very long names. None took over 2 s.
- The library, from another project, on the real clock with late ticks. In 8 million random calls,
  no two requests were too close, none was sent for nobody, and the reports and notices added up.
  Dropping, overwriting or twice closing a throttler doesn't compile. The forwarder in 0a57e32's
  test/library.sh works unchanged, and `stet release` passes.

### For the owner to decide
These also follow the rules as written. The numbers go on from the list above.

8. **A forwarder that copies `throttler.tick(due)` from README.md can ask too often, or panic.** The
   examples make up their times, but on a real clock `tick` needs the present time, and not the time
   that it was due. With an interval of 100 ms and a timer that was 90 ms late once, requests went
   out at 0, 190 and 200 ms. With `tick(Clock.monotonic())` they went at 0, 190 and 290. And when a
   viewer's request at 101 ms was handled first, `tick(due)` panicked, as in case 6.
9. **A trace file that changes during a replay can give a wrong report, with exit code 0.** Lines
   that are added after it's opened aren't read. With `--interval 100` and the trace `0 request cam
   ann; 10000000 keyframe screen`, `10000050 keyframe cam` was appended while the replay ran, and
   Ann was still `carried`. A file that was overwritten in place, and was no shorter, was replayed
   as the start of the old trace and the rest of the new one.
10. **A sender that has just reconnected can be reported as stalled before it's asked.** With
    `--interval 100 --stall-after 2`, the trace `0 request cam ann; 150 reconnect cam; 210 keyframe
    cam` gives `200 stalled cam`, though the new connection answers its first request in 10 ms. The
    ticket asks for this, but a forwarder that changes source at a stall would drop a healthy one.
11. **An invisible character makes a different name.** If `5 keyframe a` ends in a no-break space or
    a zero-width space, as pasted text can, it answers nobody on `a`. Those viewers are `carried`,
    and nothing is said.
