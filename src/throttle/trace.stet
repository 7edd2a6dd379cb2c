// Reads the lines of a recorded trace.
import /ids { StreamId, ViewerId }

// About 3,000 years. The clock holds a time of this size plus an interval of this size exactly.
pub const max_ms = 100_000_000_000_000

pub type Milliseconds = Int where 0 <= it <= max_ms

pub type Event =
  | request(StreamId, ViewerId)
  | keyframe(StreamId)
  | leave(ViewerId)
  | reconnect(StreamId)

pub data Entry { at: Milliseconds, event: Event }

pub table Problem | message: LogLine {
  lone_cr         | "lines have to end with LF or CR LF, and not CR alone"
  not_utf8        | "the line isn't UTF-8"
  unprintable     | "a name has a control character in it"
  bad_time        | "expected a time in whole milliseconds, from 0 to 10^14"
  bad_event       | "expected `request STREAM VIEWER`, `keyframe STREAM`, `leave VIEWER` or `reconnect STREAM` after the time"
  out_of_order    | "the time is earlier than the one before it"
}

// Returns none for a blank line or a comment.
pub fn parse_line(line: [u8]) -> Entry? {
  // Lines that end in CR alone arrive here as one, and a comment would hide all that follow it.
  content = line.trim()
  if content.has('\r') { fail Problem.lone_cr }
  if content.starts_with("#") { return none }
  text = line.utf8() else fail Problem.not_utf8
  words = text.words().list()
  time = try words.first()
  number = time.parse_digits(10) else fail Problem.bad_time
  at = Milliseconds.of(number) else fail Problem.bad_time
  event: Event = match words[1..] {
    ["request", stream, viewer] => :request(StreamId(name(stream)), ViewerId(name(viewer)))
    ["keyframe", stream] => :keyframe(StreamId(name(stream)))
    ["leave", viewer] => :leave(ViewerId(name(viewer)))
    ["reconnect", stream] => :reconnect(StreamId(name(stream)))
    else => fail Problem.bad_event
  }

  Entry { at, event }
}

// Names are printed in the report, where a control character could drive the reader's terminal.
fn name(word: Str) -> Text {
  if word.chars.any(char => char.is_unsafe_to_print()) { fail Problem.unprintable }
  word
}
