# Keyframe request throttler

When a viewer loses video packets, it asks for a fresh keyframe. A media forwarder with hundreds of
viewers can't pass every such request upstream, or the sender would emit nothing but keyframes. This
library merges the requests, so that each stream's sender is asked at most once in each interval,
and it reports how every request ended. It can also report a stream that has stalled, and ask for it
less often until its sender reconnects.

The `throttle` command replays a recorded trace through the library, and shows how long each viewer
waited.

## How it works
Each request that goes upstream opens a **gap** for its stream, during which that stream isn't asked
for again. A gap is normally one interval long. Viewers who ask during it are **held**, and if
anyone is still waiting when it ends, the stream is asked for again. Your timer makes that happen,
by a call named `tick`.

A viewer's request waits until it ends in one of three ways.
- It's **answered** when a keyframe arrives on its stream.
- It's **dropped** when its viewer leaves.
- It's **carried** if it's still waiting when you close the throttler, or when a trace ends. It then
  rides on its stream's next upstream request, which is left to you.

A viewer who asks again while waiting makes a **repeat**. That isn't counted as another request
received, and the wait still runs from the first ask. A viewer counts once for each stream that it
waits on.

## The library
The library reads no clock and sends nothing. You pass in the present time, and it tells you what to
send. Its calls are in throttler.stet, and `stet doc throttler.stet --code` prints them without
their claims.

To try it, make a project and add the library. THIS_FOLDER is the path of the folder that holds this
page, and any scope will do in place of `media`.

```sh
stet new forwarder tool empty
cd forwarder
stet add THIS_FOLDER media/throttler
```

In this forwarder, Ann and Bob ask for the camera, and Bob leaves. The sender has to be asked twice
before Ann gets her keyframe, and Cy asks just before the forwarder shuts down.

```stet
import tasks
import media/throttler { Notice, Report, StreamId, Throttler, ViewerId }

// This stands in for a forwarder's event loop.
fn main() {
  camera = StreamId("camera")
  var throttler = start()
  on_request(edit throttler, camera, ViewerId("ann"))
  on_request(edit throttler, camera, ViewerId("bob"))
  on_leave(edit throttler, ViewerId("bob"))

  if time_to_tick(throttler) is some(left) { _ = tasks.sleep(left) }
  on_timer(edit throttler)
  on_keyframe(edit throttler, camera)
  on_request(edit throttler, camera, ViewerId("cy"))
  shut_down(throttler)
}

// A forwarder makes one throttler, and calls a handler below for each thing that happens.
fn start() -> Throttler { Throttler(100ms) }

// A stream's first request goes upstream at once, and the others in that interval are held.
fn on_request(edit throttler: Throttler, stream: StreamId, viewer: ViewerId) {
  if throttler.request(stream, viewer, Clock.monotonic()) == :send_upstream { ask(stream) }
}

fn on_keyframe(edit throttler: Throttler, stream: StreamId) {
  show_reports(throttler.keyframe(stream, Clock.monotonic()))
}

fn on_leave(edit throttler: Throttler, viewer: ViewerId) {
  show_reports(throttler.leave(viewer, Clock.monotonic()))
}

// Set your timer by this after every handler. None means that there's no need for one.
fn time_to_tick(throttler: Throttler) -> Duration? {
  due = try throttler.next_tick()
  max(due - Clock.monotonic(), 0s)
}

// If no keyframe has come, it asks again. Timers are late, so this reads the clock too.
fn on_timer(edit throttler: Throttler) {
  for stream in throttler.tick(Clock.monotonic()) { ask(stream) }
}

// A throttler has to be closed, which hands back the requests that are still waiting.
fn shut_down(take throttler: Throttler) {
  handover = throttler.close(Clock.monotonic())
  show_reports(handover.carried)
}

fn ask(stream: StreamId) { Console.print("ask {stream}") }

fn show_reports(reports: [Report]) {
  for report in reports {
    Console.print("{report.viewer} was {report.ending.name} after {report.waited.ms()}ms")
  }
}
```

Save that as src/main.stet, and `stet run src/main.stet` prints these lines. It uses the real clock,
so the waits may be a little longer.

```text
ask camera
bob was dropped after 0ms
ask camera
ann was answered after 100ms
cy was carried after 0ms
```

You can read the counts at any time, by `waiting()`, `waiting_on(stream)` and `totals()`.

### Clocks and timers
**Every call that takes a time needs the present time,** from `Clock.monotonic()`. Those calls are
`request`, `keyframe`, `leave`, `reconnect`, `tick` and both ways of closing. Read the clock just
before the call, and after taking any lock on the throttler, and then send what it says at once.

`next_tick()` is only for setting your timer. Any call may change it, so read it again after each.
Don't pass its time to `tick`, and don't pass the time at which a packet arrived, for two reasons.
- A time that's already past starts the gap too soon, so the sender is asked too often. If a timer
  that's due at 100 ms fires at 190, `tick(due)` sends at 190 and 200, not 190 and 290.
- A time that's earlier than the last call's is a panic, and the waiting requests go unreported.
  `tick(due)` does that whenever another event is handled ahead of an overdue timer.

A `tick` that's given the present time is safe however late or early it is.

### Closing
Nothing is sent for a carried request unless you send it, and a new throttler knows nothing of a
closed one's gaps or stalls. So ask for a carried request's stream one interval after its time in
`handover.last_sent`, and don't ask any sooner for any stream that's listed there. With stalls on,
`closing.due(stream)` gives the time.

### Stalls
Stalls are off unless you pass `stall_after`, which runs from 1 to 1,000,000. A stream then
**stalls** if a gap ends with someone waiting, after that many upstream requests have gone
unanswered. It's still asked for, but it **backs off**, which means that each gap is twice the last,
up to `max_interval`. That setting runs from the interval, which is its default, to 10^14 ms.

A stall ends as **recovered** when a keyframe comes, as **deserted** when its last waiting viewer
leaves, or as **unresolved** when you close the throttler. You get a **notice** when a stall begins,
and another when it ends. To print them, add these handlers to the forwarder above.

```stet
fn start_with_stalls() -> Throttler { Throttler(100ms, stall_after: 2, max_interval: 500ms) }

// Call this after on_timer, on_keyframe and on_leave.
fn check_stalls(edit throttler: Throttler) {
  for notice in throttler.take_notices() { show_notice(notice) }
}

// With stalls on, this takes the place of shut_down, and gets the last notices too.
fn shut_down_with_stalls(take throttler: Throttler) {
  now = Clock.monotonic()
  closing = throttler.close_with_stalls(now)
  for notice in closing.notices { show_notice(notice) }
  for report in closing.handover.carried {
    if closing.due(report.stream) is some(due) {
      Console.print("{report.viewer}'s request is due in {due - now}")
    }
  }
}

fn show_notice(notice: Notice) {
  match notice.change {
    :stalled(waiting) => Console.print("{notice.stream} stalled with {waiting} waiting")
    // The ending is :recovered, :deserted or :unresolved.
    :ended(ending, lasted) => Console.print("{notice.stream} was {ending.name} after {lasted}")
  }
}
```

Notices are kept until you take them, and `is_stalled(stream)` says whether a stream is stalled now.
`close_with_stalls` works with stalls off too, so a forwarder that makes them a setting can always
call it.

The count toward a stall starts over whenever nobody waits, so viewers who keep leaving and
returning can hide a dead sender.

### Reconnects
Call `reconnect` when a stream's sender has a new connection, with stalls on or off. If anyone waits
on the stream, it's asked for again as soon as possible.

```stet
// The tick may be due sooner than it was, so set the timer again after this too.
fn on_reconnect(edit throttler: Throttler, stream: StreamId) {
  if throttler.reconnect(stream, Clock.monotonic()) == :send_upstream { ask(stream) }
}
```

A stalled stream is asked for at once if an interval has passed since its last request. Otherwise
the verdict is `:held`, and if someone waits, the `tick` that's due at the end of that interval
asks. A stalled stream's back-off then starts over, from two intervals. A stream that isn't stalled
is always left to its `tick`, even an overdue one. A reconnect isn't a picture, so viewers go on
waiting, a stall goes on, and the count toward a stall isn't reset.

So a sender that keeps reconnecting is asked as often as once an interval. One that has just
reconnected may be reported as stalled before it's asked.

## The command
Build the command in this folder, with `stet build src/throttle/main.stet -o tmp/throttle`. It reads
the trace from the file that you name, or else from standard input, and prints a report.

```sh
tmp/throttle --interval 100 <<'END'
# Ann and Bob lose packets, and the sender is slow to respond.
0 request camera ann
10 request camera bob
20 request camera ann
50 leave bob
130 keyframe camera
140 request camera cy
160 keyframe screen
END
```
```text
0 upstream camera
50 dropped camera bob, waited 40 ms
100 upstream camera
130 answered camera ann, waited 130 ms, asked 2 times
160 carried camera cy, waited 20 ms, rides upstream at 200
total: 3 received, 1 answered, 1 dropped, 1 carried, 1 repeated, 2 upstream
```

Each line of a trace is `TIME request STREAM VIEWER`, `TIME keyframe STREAM`, `TIME leave VIEWER` or
`TIME reconnect STREAM`. Blank lines and lines that begin with `#` are skipped. The times and the
interval are whole milliseconds, up to 10^14, and the times can't go backward. A request that's
still waiting at the last event is `carried`.

The exit code is 1 for a bad line, and 2 for a bad option or an unreadable file. It's 101 if the
report couldn't be written, as on a full disk, and 141 if its reader went away.

### Stalls and reconnects
`--stall-after N` turns stalls on, and `--max-interval MS` lets a stalled stream's gap grow. They
have the same limits as in the library. A stall that lasts to the trace's end is `unresolved`.

```sh
printf '0 request camera ann\n1000 keyframe camera\n' |
  tmp/throttle --interval 100 --stall-after 2 --max-interval 500
```
```text
0 upstream camera
100 upstream camera
200 stalled camera, 1 waiting
200 upstream camera
400 upstream camera
800 upstream camera
1000 answered camera ann, waited 1000 ms
1000 recovered camera, stalled 800 ms
total: 1 received, 1 answered, 0 dropped, 0 carried, 0 repeated, 5 upstream, 1 stalled
```

A `reconnect` prints no line of its own, and works as it does in the library. Here it brings the
upstream request at 950.

```sh
printf '0 request camera ann\n950 reconnect camera\n1000 keyframe camera\n' |
  tmp/throttle --interval 100 --stall-after 2 --max-interval 500
```
```text
0 upstream camera
100 upstream camera
200 stalled camera, 1 waiting
200 upstream camera
400 upstream camera
800 upstream camera
950 upstream camera
1000 answered camera ann, waited 1000 ms
1000 recovered camera, stalled 800 ms
total: 1 received, 1 answered, 0 dropped, 0 carried, 0 repeated, 6 upstream, 1 stalled
```

### Traces to watch out for
A log from a forwarder that crashed, or is still running, often stops in mid-line. If a replay
finishes, and its last line is an event with no line feed (LF), that line is replayed like any
other, and a warning goes to standard error.

```sh
printf '0 request camera ann\n50 keyframe cam' | tmp/throttle --interval 100
```
```text
0 upstream camera
50 carried camera ann, waited 50 ms, rides upstream at 100
total: 1 received, 0 answered, 0 dropped, 1 carried, 0 repeated, 1 upstream
throttle: line 2: warning: no line ending, so the trace may have been cut off
```

A trace that's cut off between lines gives no warning. A file is read only as far as it reached when
it was opened, and mustn't be overwritten meanwhile.

A replay prints every upstream request, so one stray, huge time can print billions of lines.

A line is bad if a name in it has a special space, as pasted text can. Those are U+00A0, U+1680,
U+2000 to U+200B, U+202F, U+205F, U+2060, U+3000 and U+FEFF. The joiners that Persian and emoji need
are fine, and the library's names aren't restricted. Names are compared byte for byte, here and in
the library, so those that only look alike are different names.

## What's proved of the library
These rules hold for one throttler, through any sequence of calls that return. It's up to you to
pass the present time, to call `tick` on time, to take the notices, and to send what you're told to
at once.

**The sender isn't flooded.** The throttler never says to send two requests for the same stream less
than one interval apart. A viewer's request never changes an open gap.

**No request is lost.** A request waits until it's reported, and is reported only once, with its
true wait and its number of repeats. A keyframe answers just those who wait on its stream, a
departure drops just that viewer's requests, and closing carries all the rest. The stall settings
play no part in that. The number waiting always equals the requests received, minus those answered
and dropped.

**Nobody waits unheard.** A `tick` asks for exactly the streams whose gaps have ended and that
someone waits on. After it, every stream with a waiting viewer was asked for less than an interval
ago, or less than the maximum if it's stalled.

**Your timer is set right.** `next_tick` is exactly when the next gap ends. After a `tick` it's
later than that `tick`, or none, so a timer that follows it never spins. `Closing.due` is the end of
a stream's gap.

**Stalls are reported truly.** A stream stalls exactly when a `tick` asks for it after `stall_after`
requests have gone unanswered. Once nobody waits, that count starts over, and only then or at the
close does a stall end. Each stall has one notice when it begins, with the number waiting, and one
when it ends, with its ending and its length. Each notice is returned once.

**Only a stalled stream backs off.** Its gaps double up to the maximum, and any other is one
interval long. When a stall ends, its gap shrinks to one interval, and if that's already over, the
next request goes at once.

**A reconnect gets the new connection asked.** If someone waits, the stream is asked for at once or
by a `tick` that's due within one interval, and a back-off starts over, just as "Reconnects" says
above. It sends nothing if nobody waits. It changes no wait, no stall and no count toward one, and
nothing for any other stream.

**No request is turned away.** `request`, `keyframe`, `leave`, `reconnect`, `tick`, `take_notices`
and both ways of closing never panic, except by the checks below. Each time that you pass is
recorded for those checks, so no wait is negative.

### What's checked at run time
The library panics if you break one of these rules.
- The interval is positive, and no call's time is earlier than the one before.
- The stall settings are within their limits, and `max_interval` comes with `stall_after`.
- Plain `close` is only called with stalls off.
- No count passes 2^56.

## What's proved of the command
These rules hold for the events that the command read from the trace. Turning the trace's bytes into
those events is only tested.

**The replay follows the trace.** It opens the trace that you named, and parses every line that it
reads, up to the end or to the first that's refused. It passes on each reconnect, and never gives
the throttler a time that runs backward. It ticks exactly when each gap ends, ahead of an event at
that time, and each tick moves the time forward.

**The report shows what the throttler did.** Each upstream request is printed once, in order, and no
other is. Two for the same stream are at least the interval apart. Each notice that the throttler
gives during the trace is printed once, in order.

**A finished report leaves nothing out.** Each request has exactly one line, with its true ending,
time, wait and number of asks, and those that end together come longest wait first. Each `stalled`
line is followed by one that ends that stall, with its length. The totals count the lines above
them. Received is answered plus dropped plus carried, and received plus repeated is the number of
`request`s in the trace.

**"Rides upstream at" is the end of that stream's gap.** It's later than the trace's last event, and
is from one interval to the maximum after an upstream request that was printed for the stream.

**A replay that stops doesn't look finished.** A line that's refused, as malformed or out of order,
stops it with no carried lines or totals. Once the options are read, and unless output is lost, the
exit code is 0 exactly when the replay finished. It warns once if it finishes and its last line is
an event with no LF, and otherwise never. Telling whether a line had an LF is only tested.

## What's only tested
- The examples on this page run as shown. A forwarder made of them keeps its requests an interval
  apart and doesn't panic, whenever its timer fires. That's tested on a simulated clock, where
  sending takes no time.
- The command splits a trace into lines, and reads, skips or refuses each as it should. So it's only
  tested that a good trace is accepted, with all of its events, and that a name with a special space
  is refused.
- The options are read correctly, and the throttler gets exactly the ones that you gave. The proofs
  use the two intervals only as limits on a gap, so it's only tested that the command backs off when
  you ask it to.
- Ties come in the order that NOTES.md gives, for equal waits, for streams that are asked for
  together and for stalls that end together. A notice's line falls in the right place. The whole
  report is compared with a plain model's on generated traces.
- The totals say `0 stalled` only with stalls on, and a bad line leaves no `unresolved` lines.
- The error messages and their exit codes are right, and so are the warning's words and line number.
  Lost output is noticed.
- Long traces are replayed quickly, even if 200,000 streams reconnect. Reading `next_tick` or a
  count stays quick with many streams and viewers, and with 200,000 stalled streams.

## Working on it
SPEC.md is the owner's brief, and NOTES.md has the rules that must always hold and the finer ones.
`stet prove --thorough` checks the proofs, and `stet test --thorough --scripts` runs all the tests.

The library is in this folder. throttler.stet joins three parts: waitlist.stet holds the waiting
requests, pacer.stet keeps the gaps, and stalls.stet decides when a stream has stalled. The rules
for one stream's gaps and stalls are stated in stage.stet.

The command is in src/throttle/. playback.stet reads the trace, replay.stet drives the throttler,
and transcript.stet has the report's format. The rules for the report are stated in account.stet.
