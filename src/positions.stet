// Turns byte offsets into lines and columns.

// Both count from 1. A column is a Unicode character, and a line ends with LF, CR LF or CR.
pub data Position { line: Int, column: Int }

pub Position is Shown {
  fn text(self) -> Text { "{@line}:{@column}" }
}

// A lookup reads at most this many bytes, even if the whole manuscript is on one line.
const stride = 256

pub type Index { pub readonly text: [u8], checkpoints: List<Position> }
  claim @checkpoints.size == @text.size / stride + 1
  claim every at, position in @checkpoints { is_position_of(position, @text, at * stride) }

pub fn Index.new(text: [u8]) -> Index {
  claim result.text == text

  var checkpoints: List<Position> = [Position { line: 1, column: 1 }]
  for block in 0..text.size / stride {
    checkpoints.push(advance(checkpoints[block], text, block * stride, (block + 1) * stride))
  }

  Index { text, checkpoints }
}

pub fn Index.locate(self, offset: Size) -> Position {
  require offset <= @text.size
  claim is_position_of(result, @text, offset)

  block = offset / stride
  advance(@checkpoints[block], @text, block * stride, offset)
}

fn advance(start: Position, text: [u8], from: Size, to: Size) -> Position {
  require from <= to <= text.size
  proved require is_position_of(start, text, from)
  claim is_position_of(result, text, to)

  var line = start.line, column = start.column
  for at in from..to {
    byte = text[at]
    column += Int(byte is not 0x80..=0xbf)
    if byte == '\n' or (byte == '\r' and text.get(at + 1) != '\n') {
      (line, column) = (line + 1, 1)
    }
  }

  Position { line, column }
}

pub spec fn is_position_of(position: Position, text: [u8], offset: Int) -> Bool {
  position.line == line_of(text, offset) and position.column == column_of(text, offset)
}

spec fn line_of(text: [u8], offset: Int) -> Int {
  if not 0 < offset <= text.size { return 1 }
  line_of(text, offset - 1) + if follows_line_end(text, offset) { 1 } else { 0 }
}

spec fn column_of(text: [u8], offset: Int) -> Int {
  if not 0 < offset <= text.size or follows_line_end(text, offset) { return 1 }
  starts_character = text[offset - 1] < 0x80 or text[offset - 1] >= 0xc0
  column_of(text, offset - 1) + if starts_character { 1 } else { 0 }
}

spec fn follows_line_end(text: [u8], offset: Int) -> Bool {
  text.get(offset - 1) == '\n' or (text.get(offset - 1) == '\r' and text.get(offset) != '\n')
}
