import io
import system { FakeDisk }

with Fs, Disk, FileInfo, FileControl = FakeDisk.new()

table Piece | text: Str {
  lf        | "\n"
  cr        | "\r"
  mark      | "\u{FEFF}"
  word      | "cam"
}

// The padding puts the pieces across the end of the first chunk that's read.
test "the lines are each_line's, and only the last can lack its LF" (pieces: List<Piece>) {
  padding = "x".repeat(each(0, 4094))
  text = padding + pieces.map(piece => piece.text).join("")
  io.save("trace", text)
  var expected = List<List<u8>>()
  io.reader("trace").each_line(line => expected.push(line))

  var splitter = Splitter(io.reader("trace"))
  for index, bytes in expected {
    has_lf = index < text.count("\n")
    expect splitter.advance() and splitter.line() == TraceLine { number: index + 1, bytes, has_lf }
  }

  expect not splitter.advance()
}
