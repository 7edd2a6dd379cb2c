// Splits a trace into lines, as io.Reader.each_line does, but also says whether each had its LF.
import io
import streams { LineReader, LineTooLong }
import system

const byte_order_mark = "\u{FEFF}"

pub type Splitter { input: io.Reader, reader: LineReader }

// `bytes` leaves out the LF or CR LF, and a byte-order mark at the start of the trace.
pub data TraceLine { number: Size, bytes: [u8], has_lf: Bool }

pub fn Splitter.new(take input: io.Reader) -> Splitter {
  Splitter { input, reader: LineReader(system.no_limit) }
}

// Moves to the next line, or returns false at the end of the trace.
pub fn Splitter.advance(edit self) -> Bool {
  @reader.next(() => @input.next()) catch LineTooLong(_) { panic("lines have no limit") }
}

pub fn Splitter.line(self) -> TraceLine {
  number = @reader.number
  line = @reader.line()
  bytes = if number == 1 { line.strip_prefix(byte_order_mark) else line } else { line }
  TraceLine { number, bytes, has_lf: @reader.line_with_ending().ends_with("\n") }
}
