// Builds the report's bytes. A short piece is written with one wide store that overshoots its end,
// and the next piece covers the junk.

pub type Output { buffer: List<u8> = [], pub readonly size: Size = 0 }

pub fn Output.new(capacity: Size = 0) -> Output { Output { buffer: List.filled(capacity, u8(0)) } }

pub fn Output.into_bytes(take self) -> List<u8> {
  @buffer.truncate(@size)
  take @buffer
}

// `write` is given `room` bytes, and returns how many of them to keep.
pub inline fn Output.add_with(edit self, room: Size, write: fn(edit [u8]) -> Size) {
  if @size + room > @buffer.size { @grow(room) }
  kept = write(edit @buffer[@size..@size + room])
  @size += kept
}

fn Output.grow(edit self, room: Size) { @buffer.grow_to(@size + room + @size / 4, 0) }

pub inline fn Output.add(edit self, bytes: [u8]) {
  @add_with(bytes.size, (edit room) => {
    room.copy_from(bytes)
    bytes.size
  })
}

pub inline fn Output.add_spaces(edit self, count: Size) {
  require count <= 32

  @add_with(32, (edit room) => {
    room.fill(' ')
    count
  })
}

pub inline fn Output.add_int(edit self, number: Int) {
  if not 1 <= number < 100_000_000 { return @add_any_int(number) }

  digits = u64(four_digits[number / 10_000]) | (u64(four_digits[number % 10_000]) << 32)
  zeros = digits.trailing_zeros() / 8
  @add_with(8, (edit room) => {
    room.store_le64(0, (digits | 0x3030_3030_3030_3030) >> (8 * zeros))
    8 - zeros
  })
}

fn Output.add_any_int(edit self, number: Int) { @add("{number}") }

// A byte for each digit's value, with the thousands lowest.
const four_digits: List<u32> = List.filled_by(
  10_000,
  n => u32((n / 1000) | ((n / 100 % 10) << 8) | ((n / 10 % 10) << 16) | ((n % 10) << 24)),
)

test "a number is written in decimal" (any: Int) {
  number = each(any, any % 100_000_000, 10.pow(each(0..10)) - each(0, 1))
  var out = Output()
  out.add_int(number)
  out.add_spaces(2)
  out.add("words")
  expect out.into_bytes() == "{number}  words".bytes
}
