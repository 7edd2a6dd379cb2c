import /fixtures { ann, camera }

test parse_line {
  "0 request camera ann"      => Entry { at: 0, event: :request(camera, ann) }
  " 12\tkeyframe   camera "   => Entry { at: 12, event: :keyframe(camera) }
  "100000000000000 leave ann" => Entry { at: max_ms, event: :leave(ann) }
  "5 reconnect camera"        => Entry { at: 5, event: :reconnect(camera) }
  "7 leave Zoë#2"             => Entry { at: 7, event: :leave(ViewerId("Zoë#2")) }
  "7 leave ann\r"             => Entry { at: 7, event: :leave(ann) }
  ""                          => none
  " \t"                       => none
  "  # 5 leave ann"           => none
}

// The replay's proofs start from the entries, so reading them is checked here.
test "an entry reads back as it was written" (at: Milliseconds, number: u16) {
  gap = each(" ", "\t", "  ")
  (stream, viewer) = (StreamId("Cam/{number}"), ViewerId("#{number}é"))
  expect parse_line("{at}{gap}request{gap}{stream}{gap}{viewer}")
    == Entry { at, event: :request(stream, viewer) }
  expect parse_line("{at}{gap}keyframe{gap}{stream}") == Entry { at, event: :keyframe(stream) }
  expect parse_line("{at}{gap}leave{gap}{viewer}") == Entry { at, event: :leave(viewer) }
  expect parse_line("{at}{gap}reconnect{gap}{stream}") == Entry { at, event: :reconnect(stream) }
}

test "a time is whole milliseconds within the clock's range" {
  time = each("-1", "+1", "1.5", "5ms", "100000000000001", "99999999999999999999999", "leave")
  expect parse_line("{time} leave ann") fails :bad_time
}

test "an event has exactly its own words" {
  event = each(
    "",
    "request camera",
    "request a b c",
    "keyframe",
    "keyframe a b",
    "leave",
    "leave a b",
    "reconnect",
    "reconnect a b",
    "join ann",
  )
  expect parse_line("5 {event}") fails :bad_event
}

test "a name has to be printable text" {
  expect parse_line(concat(["5 leave ", [0xff]])) fails :not_utf8
  expect parse_line(concat(["5 leave ", [0x1b], "[2J"])) fails :unprintable
  expect parse_line(concat(["5 reconnect ", [0x1b], "[2J"])) fails :unprintable
}

// This goes by Unicode's own list of spaces, and not by the ranges that the code has.
fn is_blank(char: Char) -> Bool {
  char.is_space() or char is '\u{200B}' | '\u{2060}' | '\u{FEFF}'
}

fn printable_chars() -> List<Char> {
  var chars = List<Char>()
  for code in 0x21..=0x10FFFF {
    if Char.of(u32(code)) is some(char) and not char.is_unsafe_to_print() { chars.push(char) }
  }

  chars
}

test "no name has any kind of space in it, anywhere" {
  spaces = printable_chars().filter(char => is_blank(char))
  expect spaces.size == 19
  for space in spaces {
    for word in ["{space}cam", "c{space}am", "cam{space}", "{space}"] {
      for event in ["request _ ann", "request cam _", "keyframe _", "leave _", "reconnect _"] {
        expect parse_line("5 {event.replace("_", word)}") fails :special_space
      }
    }
  }
}

test "a special space is named ahead of a control character, but only in a name" {
  expect parse_line("5 request a\u{1B} b\u{A0}") fails :special_space
  expect parse_line("5\u{A0}keyframe cam") fails :bad_time
  expect parse_line("5 keyframe\u{A0}cam") fails :bad_event
}

test "every other printable character stays in a name as it is" {
  for char in printable_chars() {
    if is_blank(char) { continue }
    expect parse_line("5 leave a{char}") == Entry { at: 5, event: :leave(ViewerId("a{char}")) }
  }
}

test "a damaged line is read or refused, without a panic" (position: u8, byte: u8) {
  var line = copy "120 request camera ann".bytes
  line[Int(position) % line.size] = byte
  _ = parse_line(line) catch _ { none }
}
