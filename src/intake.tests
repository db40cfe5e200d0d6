// Returns each message's line, without its time.
fn lines_of(chunks: [[u8]], max_piece: PieceSize) -> List<Text> {
  var intake = Intake.new(max_piece), found = List<Message>()
  for chunk in chunks { found.append(intake.add(chunk, Moment.epoch())) }
  if intake.finish(Moment.epoch()) is some(last) { found.push(last) }
  found.map(message => (message.line.cut(' ').1 else []).utf8_lossy())
}

test "lines end at LF, CR LF or the end of the input" {
  expect lines_of(["a info one\r\n\nb err", "or two"], 100)
    == ["1 a info one\n", "2 - info \n", "3 b error two\n"]
  expect lines_of([], 100).is_empty()
}

test "a long line is split between characters, and each piece keeps the tags" {
  expect lines_of(["a error 1é3456789abcd\nnext\n"], 10) == [
    "1 a error 1\n",
    "2 a error (continued) é3456789a\n",
    "3 a error (continued) bcd\n",
    "4 - info next\n",
  ]
}

test "a line that just fits isn't split" {
  expect lines_of(["a error 12\r", "\n"], 10) == ["1 a error 12\n"]
}

table Token | text: Str {
  tags      | "a error "
  word      | "word"
  accent    | "é"
  carriage  | "\r"
  newline   | "\n"
}

test "the messages are the same wherever the chunks end" (tokens: List<Token>, chunk_size: u8) {
  input = tokens.map(token => token.text).join("")
  var chunks = List<[u8]>()
  for chunk in input.bytes.chunks(Int(chunk_size) + 1) { chunks.push(chunk) }
  lines = lines_of(chunks, 12)
  expect lines == lines_of([input.bytes], 12)
  expect lines.all(line => line.find('\n') == line.size - 1)
}
