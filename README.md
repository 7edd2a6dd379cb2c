# Keyframe request throttler

A library for a media forwarder. It merges many viewers' keyframe requests, sends at most one
upstream per stream per interval, and reports how each request ended. It can also report a stream
that has stalled, and ask for it less often until its sender reconnects. The `throttle` command
replays a recorded trace through it, and shows how long each viewer waited.

## The library
It reads no clock and sends nothing. You pass in the present time, from `Clock.monotonic()`, and it
tells you what to send. Its calls are in throttler.stet. To use it, run
`stet add THIS_FOLDER media/throttler` in your own project, with any scope in place of `media`.

```stet
import tasks
import media/throttler { Notice, Report, StreamId, Throttler, ViewerId }

// This stands in for a forwarder's event loop.
fn main() {
  camera = StreamId("camera")
  var throttler = start()
  on_request(edit throttler, camera, ViewerId("ann"))
  on_request(edit throttler, camera, ViewerId("bob"))
  on_leave(edit throttler, ViewerId("bob"))

  if time_to_tick(throttler) is some(left) { _ = tasks.sleep(left) }
  on_timer(edit throttler)
  on_keyframe(edit throttler, camera)
  on_request(edit throttler, camera, ViewerId("cy"))
  shut_down(throttler)
}

// A forwarder makes one throttler, and calls a handler below for each thing that happens.
fn start() -> Throttler { Throttler(100ms) }

// A stream's first request goes upstream at once, and the others in that interval are held.
fn on_request(edit throttler: Throttler, stream: StreamId, viewer: ViewerId) {
  if throttler.request(stream, viewer, Clock.monotonic()) == :send_upstream { ask(stream) }
}

fn on_keyframe(edit throttler: Throttler, stream: StreamId) {
  show_reports(throttler.keyframe(stream, Clock.monotonic()))
}

fn on_leave(edit throttler: Throttler, viewer: ViewerId) {
  show_reports(throttler.leave(viewer, Clock.monotonic()))
}

// Set your timer by this after every handler. None means that there's no need for one.
fn time_to_tick(throttler: Throttler) -> Duration? {
  due = try throttler.next_tick()
  max(due - Clock.monotonic(), 0s)
}

// If no keyframe has come, it asks again. Timers are late, so this reads the clock too.
fn on_timer(edit throttler: Throttler) {
  for stream in throttler.tick(Clock.monotonic()) { ask(stream) }
}

// A throttler has to be closed, which hands back the requests that are still waiting.
fn shut_down(take throttler: Throttler) {
  handover = throttler.close(Clock.monotonic())
  show_reports(handover.carried)
}

fn ask(stream: StreamId) { Console.print("ask {stream}") }

fn show_reports(reports: [Report]) {
  for report in reports {
    Console.print("{report.viewer} was {report.ending.name} after {report.waited.ms()}ms")
  }
}
```

Save that as src/main.stet, and `stet run src/main.stet` prints these lines. It uses the real clock,
so the waits may be a little longer.

```text
ask camera
bob was dropped after 0ms
ask camera
ann was answered after 100ms
cy was carried after 0ms
```

**Every call that takes a time needs the present time.** That's `request`, `keyframe`, `leave`,
`reconnect`, `tick` and both ways of closing. Read the clock just before the call, and after taking
any lock on the throttler, and then send what it says at once. `next_tick()` is only for setting
your timer. Don't pass its time to `tick`, and don't pass the time at which a packet arrived.
- A time that's already past starts the interval too soon, so the sender is asked too often. If a
  timer that's due at 100 ms fires at 190, `tick(due)` sends at 190 and 200, not 190 and 290.
- A time that's earlier than the last call's is a panic, and the waiting requests go unreported.
  `tick(due)` does that whenever another event is handled ahead of an overdue timer.

A `tick` that's given the present time is safe however late or early it is.

Any call may change `next_tick()`, so read it again after each. `waiting()`, `waiting_on(stream)`
and `totals()` give the counts.

Nothing is sent for a carried request unless you send it. Ask for its stream one interval after its
time in `handover.last_sent`, and for no stream that's listed there any sooner. With stalls on,
`closing.due(stream)` gives the time.

### Stalls
Stalls are off unless you pass `stall_after`, from 1 to 1,000,000. A stream then stalls when that
many upstream requests have gone unanswered. It stays stalled until a keyframe comes, its last
waiting viewer leaves or you close the throttler. Meanwhile each gap between its requests is twice
the last, up to `max_interval`. That runs from the interval, which is its default, to 10^14 ms.

The count toward a stall starts over whenever nobody waits, so viewers who keep leaving and
returning can hide a dead sender.

```stet
fn start_with_stalls() -> Throttler { Throttler(100ms, stall_after: 2, max_interval: 500ms) }

// Call this after on_timer, on_keyframe and on_leave.
fn check_stalls(edit throttler: Throttler) {
  for notice in throttler.take_notices() { show_notice(notice) }
}

// With stalls on, this takes the place of shut_down, and gets the last notices too.
fn shut_down_with_stalls(take throttler: Throttler) {
  now = Clock.monotonic()
  closing = throttler.close_with_stalls(now)
  for notice in closing.notices { show_notice(notice) }
  for report in closing.handover.carried {
    if closing.due(report.stream) is some(due) {
      Console.print("{report.viewer}'s request is due in {due - now}")
    }
  }
}

fn show_notice(notice: Notice) {
  match notice.change {
    :stalled(waiting) => Console.print("{notice.stream} stalled with {waiting} waiting")
    // The ending is :recovered, :deserted or :unresolved.
    :ended(ending, lasted) => Console.print("{notice.stream} was {ending.name} after {lasted}")
  }
}
```

Notices are kept until you take them, and `is_stalled(stream)` says whether one is stalled now.
`close_with_stalls` works with stalls off too, so a forwarder that makes them a setting can always
call it.

### Reconnects
Call `reconnect` when a stream's sender has a new connection, with stalls on or off. If anyone waits
on the stream, it's asked for again as soon as possible.

```stet
// The tick may be due sooner than it was, so set the timer again after this too.
fn on_reconnect(edit throttler: Throttler, stream: StreamId) {
  if throttler.reconnect(stream, Clock.monotonic()) == :send_upstream { ask(stream) }
}
```

A stalled stream is asked for at once if an interval has passed since its last request. Otherwise
the verdict is `:held`, and if someone waits, the `tick` that's due at the end of that interval
asks. A stalled stream's back-off then starts over, from two intervals. A stream that isn't stalled
is always left to its `tick`, even an overdue one. A reconnect isn't a picture, so viewers go on
waiting, a stall goes on, and the count toward a stall isn't reset.

So a sender that keeps reconnecting is asked as often as once an interval. One that has just
reconnected may be reported as stalled before it's asked.

## The command
Build it with `stet build src/throttle/main.stet -o tmp/throttle`. It reads the file that you name,
or else standard input.

```sh
tmp/throttle --interval 100 <<'END'
# Ann and Bob lose packets, and the sender is slow to respond.
0 request camera ann
10 request camera bob
20 request camera ann
50 leave bob
130 keyframe camera
140 request camera cy
160 keyframe screen
END
```
```text
0 upstream camera
50 dropped camera bob, waited 40 ms
100 upstream camera
130 answered camera ann, waited 130 ms, asked 2 times
160 carried camera cy, waited 20 ms, rides upstream at 200
total: 3 received, 1 answered, 1 dropped, 1 carried, 1 repeated, 2 upstream
```

Each line is `TIME request STREAM VIEWER`, `TIME keyframe STREAM`, `TIME leave VIEWER` or
`TIME reconnect STREAM`. Blank lines and lines that begin with `#` are skipped. The times and the
interval are whole milliseconds, up to 10^14, and the times can't go backward. A request that's
still waiting at the last event is `carried`. The exit code is 1 for a bad line, and 2 for a bad
option or an unreadable file. It's 101 if the report couldn't be written, as on a full disk, and 141
if its reader went away.

A replay prints every upstream request, so one stray, huge time can print billions of lines.

A line is bad if a name in it has a special space, as pasted text can. Those are U+00A0, U+1680,
U+2000 to U+200B, U+202F, U+205F, U+2060, U+3000 and U+FEFF. The joiners that Persian and emoji need
are fine, and the library's names aren't restricted. Names are compared byte for byte, here and in
the library, so those that only look alike are different names.

A log from a forwarder that crashed, or is still running, often stops in mid-line. If a replay
finishes, and its last line is an event with no LF, that line is replayed like any other, and a
warning goes to standard error.

```sh
printf '0 request camera ann\n50 keyframe cam' | tmp/throttle --interval 100
```
```text
0 upstream camera
50 carried camera ann, waited 50 ms, rides upstream at 100
total: 1 received, 0 answered, 0 dropped, 1 carried, 0 repeated, 1 upstream
throttle: line 2: warning: no line ending, so the trace may have been cut off
```

A trace that's cut off between lines gives no warning. A file is read only as far as it reached when
it was opened, and mustn't be overwritten meanwhile.

`--stall-after N` turns stalls on, and `--max-interval MS` lets a stalled stream's gap grow. They
have the same limits as in the library.

```sh
printf '0 request camera ann\n1000 keyframe camera\n' |
  tmp/throttle --interval 100 --stall-after 2 --max-interval 500
```
```text
0 upstream camera
100 upstream camera
200 stalled camera, 1 waiting
200 upstream camera
400 upstream camera
800 upstream camera
1000 answered camera ann, waited 1000 ms
1000 recovered camera, stalled 800 ms
total: 1 received, 1 answered, 0 dropped, 0 carried, 0 repeated, 5 upstream, 1 stalled
```

A stall is `deserted` if its last waiting viewer leaves, and `unresolved` if the trace ends.

A `reconnect` prints no line of its own, and works as it does in the library. Here it brings the
upstream request at 950.

```sh
printf '0 request camera ann\n950 reconnect camera\n1000 keyframe camera\n' |
  tmp/throttle --interval 100 --stall-after 2 --max-interval 500
```
```text
0 upstream camera
100 upstream camera
200 stalled camera, 1 waiting
200 upstream camera
400 upstream camera
800 upstream camera
950 upstream camera
1000 answered camera ann, waited 1000 ms
1000 recovered camera, stalled 800 ms
total: 1 received, 1 answered, 0 dropped, 0 carried, 0 repeated, 6 upstream, 1 stalled
```

## What's proved
Each upstream request opens a *gap* for its stream, during which that stream isn't asked for again.

These hold for one throttler, through any sequence of calls that return:
- It never says to send two requests for the same stream less than one interval apart.
- A request waits until it's reported, and is reported only once, with the time since its first ask
  and the number of times that its viewer asked again.
- A keyframe answers everyone who waits on its stream, and nobody else. A departure drops all of
  that viewer's requests, and no others. Closing reports all the rest as carried.
- The stall settings play no part in how or when a request ends.
- After a `tick`, every stream that has a waiting viewer was asked for less than an interval ago, or
  less than the maximum if it's stalled. `tick` asks for exactly the streams whose gaps have ended
  and that someone waits on.
- A stream stalls exactly when a `tick` asks for it after `stall_after` upstream requests have gone
  unanswered. Once nobody waits on it, that count starts over, and only then does its stall end.
- Each stall has one notice when it begins, with the number waiting, and one when it ends, with how
  it ended and how long it lasted. Each notice is returned once, and closing ends every stall.
- A gap is one interval long, unless its stream is stalled. Then each is twice the last, up to the
  maximum. A viewer's request never changes an open gap. `Closing.due` is the end of a stream's gap.
- When a stall ends, its gap shrinks to one interval. If that's already over, the next request goes
  at once.
- When a stalled stream reconnects, it's asked for at once if an interval has passed since its last
  upstream request. If it's too soon, or the stream isn't stalled, any waiting viewers are left to
  the `tick` that's due at the end of that interval.
- A reconnect starts a stalled stream's back-off over. The gap after the request that it brings is
  two intervals, and later ones double again, all up to the maximum.
- A reconnect sends nothing if nobody waits. It changes no wait, no stall and no count toward one,
  and nothing for any other stream.
- `next_tick` is exactly when the next gap ends. After a `tick` it's later than that `tick`, or
  none, so a timer that follows it never spins.
- Each time that you pass is recorded, and the next is checked against it. No wait is negative.
- The number of waiting viewers equals the requests received, minus those answered and dropped.
  Closing reports that many. NOTES.md says how a repeated ask is counted.
- `request`, `keyframe`, `leave`, `reconnect`, `tick`, `take_notices` and both ways of closing never
  panic, except by the run-time checks below. So no request is turned away.

Passing the present time, calling `tick` on time, taking the notices, and sending what you're told
to when you're told to, is up to you.

These hold for the command's output, given the entries that it read from the trace. Its
rules are in src/throttle/account.stet, and its format is in transcript.stet beside that.
- Each upstream request that the throttler allows is printed once, in order, and no other is. Two
  for the same stream are at least the interval apart.
- It ticks exactly when each gap ends, ahead of an event at that time. Each tick moves the time
  forward.
- Each `reconnect` is passed to the throttler, with its stream and its time.
- When a replay finishes, each request has had exactly one line, with its true ending, time, wait
  and number of asks. Every `request` in the trace is counted in one such line. Requests that end
  together come longest wait first.
- Each notice that the throttler gives during the trace is printed once, in order. When a replay
  finishes, every `stalled` line has been followed by one line that ends that stall, with its
  length.
- The last line's totals count the lines above it. Received is answered plus dropped plus carried,
  and received plus repeated is the number of `request`s in the trace.
- "rides upstream at" is later than the trace's last event, and is the end of that stream's present
  gap. That's from one interval to the maximum after an upstream request that was printed for it.
- A line that's refused, as malformed or out of order, stops the replay with no carried lines or
  totals. Once the options are read, and unless output is lost, the exit code is 0 exactly when the
  replay finished.
- It opens the trace that you named, and parses every line that it reads, up to the end or to the
  first that's refused.
- It warns once if it finishes and the last line that it read is an event with no LF, and otherwise
  never. Telling whether a line had an LF is only tested.
- No trace makes it give the throttler a time that runs backward.

**Checked at run time:** in the library, the interval is positive, and no call's time is earlier
than the one before. The stall settings are within their limits, `max_interval` comes with
`stall_after`, and plain `close` is only called with stalls off. Breaking any of those is a panic.
So is a count that passes 2^56.

**Only tested:**
- That a forwarder made of the examples above keeps its requests an interval apart and doesn't
  panic, whenever its timer fires. That's on a simulated clock, where sending takes no time.
- Reading the options, splitting the trace into lines, and turning each line into an entry, skipping
  it or refusing it. So it's only tested that a good trace is accepted, with all of its events, and
  that a name with a special space is refused.
- The order of requests that end together with equal waits, and of streams that are sent again
  together. The order of stalls that end together, and where a notice's line falls among the other
  lines. The whole output is compared with a plain model's on generated traces.
- That the throttler gets exactly the `--interval`, `--stall-after` and `--max-interval` that you
  gave. The proofs use the two intervals only as limits on a gap, so it's only tested that the
  command backs off when you ask it to.
- That the totals say `0 stalled` only with stalls on, and that a bad line leaves no `unresolved`
  lines.
- The error messages, the warning's words and line number, which error gets which exit code, and
  noticing that output was lost.
- That long traces are replayed quickly, even if 200,000 streams reconnect. That reading `next_tick`
  or a count stays quick with many streams and viewers, and with 200,000 stalled streams.
