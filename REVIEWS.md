# Reviews

## 2027-01-07, at c2e76fd (reconnects)
**No bug found.**

### What was tried
- The command, against a model written for this review, on 20,000 random traces. They had stalls on
  and off, many ties, bursts of reconnects, and times up to 10^14. Every output was the same.
- The library, from another project, against a second model on 20,000 random runs. They had early,
  late and missing ticks, notices taken late, intervals from 1 microsecond to the largest, and times
  at the clock's end. Every verdict, report, notice, `next_tick` and `Closing.due` was the same.
- Odd traces: empty, a byte-order mark, CR and CR LF, tabs, emoji and Persian names, names such as
  `request` and `#x`, bad UTF-8, a 100 MB line, and the command's own output. Also a link, a slow
  pipe, a folder, closed input and output, and bad options.
- Size: a million viewers of one stream took 1 s, and a million stalled streams took 7 s and 782 MB.
  Three million reconnects among 200,000 stalled streams took 7 s. Three million short-lived streams
  took 8 s and only 13 MB.

### For the owner to decide
These all follow the rules as written, but could hurt a user.
1. **Viewers who leave and come back can hide a dead sender.** With `--interval 100 --stall-after
   2`, Ann asks for `cam` at 0, leaves at 150, 350, 550 and 750, and asks again 10 ms after each but
   the last. Eight requests go unanswered and nothing stalls, since the count restarts when nobody
   waits. Had she stayed, it would have stalled at 200.
2. **A sender that keeps reconnecting gets no back-off.** With `--interval 500 --stall-after 2
   --max-interval 8000`, one that reconnects every 50 ms is asked 121 times in a minute, and a
   silent one 12 times. Its stall is still reported.
3. **A reconnect waits for an overdue `tick`, unless the stream is stalled.** This is NOTES.md's
   open question. With an interval of 100, a request at 0 and a reconnect at 150, the verdict is
   `:held`, and the new connection isn't asked until the late `tick` comes.
4. **A trace that's cut off inside its last name is replayed with no warning.** If `0 request camera
   ann` is followed by `50 keyframe cam` and no line ending, Ann is `carried` and not `answered`,
   and the exit code is 0.
5. **One stray time can fill a disk.** With `--interval 500`, `0 request cam ann` and then
   `1800000000000 keyframe cam` (a wall-clock time) call for 3.6 billion `upstream` lines. It had
   printed 1.8 GB when it was stopped after 10 s.
6. **Two mistakes in a forwarder are panics, and its waiting requests then go unreported.** One is a
   time that's 1 microsecond earlier than the last call's. The other is plain `close` with stalls
   on, which only shows at shutdown.
7. **A new throttler knows nothing of a closed one's gaps.** With an interval of 100, the old one
   said to ask for `cam` at 0, and its replacement said so at 10. The forwarder has to hold that
   request back itself, by `handover.last_sent`.

### What README.md calls proved
One gap wasn't named. It's only tested that `--interval` and `--max-interval` reach the throttler as
given, since the command's claims use them only as bounds on a gap. In a scratch copy, the claims of
`replay_trace` were still proved when it ignored `--max-interval`, and when it passed that as the
interval.
