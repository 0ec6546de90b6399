// Where a manuscript's text comes from. A large file is read a stretch at a time, by the core that
// needs it.
import io
import ./words { Span }

// A file's span leaves out any byte-order mark. Every other offset counts from the span's start.
pub type Source = memory(Str) | file(read io.File, Span)

// A stretch of the file isn't plain text, or isn't what it was before.
pub data Unusable {}

pub const byte_order_mark = "\u{feff}"

pub fn Source.of_file(file: io.File) -> Source {
  is_marked =
    file.read_exact(0, byte_order_mark.size) is some(first) and first == byte_order_mark.bytes
  start = if is_marked { byte_order_mark.size } else { 0 }
  end = file.size()
  if end < start { fail Unusable {} }
  :file(file, Span { start, end })
}

// Whether all that has been read agrees with a manuscript. A file may change, so proofs suppose
// this.
pub spec fn Source.holds(self, contents: [u8]) -> Bool {
  match self {
    :memory(text) => text == contents
    :file(file, whole) =>
      io.holds(file.name, contents) and whole.start <= whole.end == contents.size
  }
}

// Leaves out a file's byte-order mark.
pub spec fn Source.manuscript(self, contents: [u8]) -> [u8] {
  if self is :file(_, whole) { contents[min(whole.start, contents.size)..] } else { contents }
}

pub fn Source.size(self) -> Size {
  match self {
    :memory(text) => text.size
    :file(_, whole) => whole.end - whole.start
  }
}

// The bytes may start or end inside a character.
pub fn Source.bytes(self, span: Span) -> List<u8> {
  claim every contents: List<u8> {
    if succeeds and @holds(contents) and span.start <= span.end <= @manuscript(contents).size {
      result == @manuscript(contents)[span.start..span.end]
    }
  }

  match self {
    :memory(text) => text.bytes[span.start..span.end]
    :file(file, whole) => file.read_exact(whole.start + span.start, span.end - span.start)
      else fail Unusable {}
  }
}

// A stretch that's ready to be used. It only needs a copy of its text if that came from a file.
pub type Loaded { start: Size, text: Text = "" }

pub fn Source.load(self, span: Span) -> Loaded {
  if self is :memory(_) { return Loaded { start: span.start } }
  text = @bytes(span).into_text() else fail Unusable {}
  if text.has(0) { fail Unusable {} }
  Loaded { start: span.start, text }
}

// The span has to be inside what was loaded.
pub fn Source.text(self, loaded: Loaded, span: Span) -> Str {
  match self {
    :memory(text) => text[span.start..span.end]
    :file(_, _) => loaded.text[span.start - loaded.start..span.end - loaded.start]
  }
}
