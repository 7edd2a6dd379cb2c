// Reads the lines of a recorded trace.
import /ids { StreamId, ViewerId }
import /throttler { max_interval_ms }

// A time or an interval may be as large as the library's longest gap. The clock holds the sum of
// two of those exactly.
pub const max_ms = max_interval_ms

pub type Milliseconds = Int where 0 <= it <= max_ms

pub type Event =
  | request(StreamId, ViewerId)
  | keyframe(StreamId)
  | leave(ViewerId)
  | reconnect(StreamId)

pub data Entry { at: Milliseconds, event: Event }

pub table Problem | message: LogLine {
  lone_cr         | "lines have to end with LF or CR LF, and not CR alone"
  not_utf8        | "the line isn't UTF-8"
  unprintable     | "a name has a control character in it"
  special_space   | "a name has a special space in it, such as a no-break or zero-width one"
  bad_time        | "expected a time in whole milliseconds, from 0 to 10^14"
  bad_event       | "expected `request STREAM VIEWER`, `keyframe STREAM`, `leave VIEWER` or `reconnect STREAM` after the time"
  out_of_order    | "the time is earlier than the one before it"
}

// Returns none for a blank line or a comment.
pub fn parse_line(line: [u8]) -> Entry? {
  // Lines that end in CR alone arrive here as one, and a comment would hide all that follow it.
  content = line.trim()
  if content.has('\r') { fail Problem.lone_cr }
  if content.starts_with("#") { return none }
  text = line.utf8() else fail Problem.not_utf8
  words = text.words().list()
  time = try words.first()
  number = time.parse_digits(10) else fail Problem.bad_time
  at = Milliseconds.of(number) else fail Problem.bad_time
  event: Event = match words[1..] {
    ["request", stream, viewer] => :request(StreamId(stream), ViewerId(viewer))
    ["keyframe", stream] => :keyframe(StreamId(stream))
    ["leave", viewer] => :leave(ViewerId(viewer))
    ["reconnect", stream] => :reconnect(StreamId(stream))
    else => fail Problem.bad_event
  }

  check_names(words[2..])
  Entry { at, event }
}

fn check_names(names: [Str]) {
  if names.any(name => not name.is_ascii() and name.chars.any(char => is_special_space(char))) {
    fail Problem.special_space
  }

  // Names are printed in the report, where a control character could drive the reader's terminal.
  if names.any(name => name.chars.any(char => char.is_unsafe_to_print())) {
    fail Problem.unprintable
  }
}

// One of these, pasted into a name, would make another name that looks the same. The joiners U+200C
// and U+200D aren't among them, since Persian and emoji need those.
fn is_special_space(char: Char) -> Bool {
  Int(char) is 0xA0 | 0x1680 | 0x2000..=0x200B | 0x202F | 0x205F | 0x2060 | 0x3000 | 0xFEFF
}
