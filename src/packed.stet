// A compact list of numbers. Nearly all take one u16, so reading and writing them is predictable. A
// larger one takes several, of 15 bits each, and all but the last have their top bit set.

const more = 0x8000

pub type Packed { pub readonly units: List<u16> = [] }

pub fn Packed.new(capacity: Size = 0) -> Packed {
  var packed = Packed {}
  packed.units.reserve_exact(capacity)
  packed
}

pub inline fn Packed.push(edit self, number: Size) {
  if number < more { @units.push(u16(number)) } else { @push_large(number) }
}

fn Packed.push_large(edit self, number: Size) {
  var rest = number
  while rest >= more {
    @units.push(u16(more + rest % more))
    rest /= more
  }

  @units.push(u16(rest))
}

pub fn Packed.shrink_to_fit(edit self) { @units.shrink_to_fit() }

pub type Reader { units: [u16], pub readonly at: Size }

pub inline fn Packed.reader(self, at: Size = 0) -> Reader { Reader { units: @units, at } }

pub inline fn Reader.moved_to(self, at: Size) -> Reader { Reader { units: @units, at } }

pub inline fn Reader.prefetch(self) { @units.prefetch(@at) }

pub inline fn Reader.has_more(self) -> Bool { @at < @units.size }

pub inline fn Reader.next(edit self) -> Size {
  var unit = Int(@units[@at]), number = unit, scale = 1
  @at += 1
  while unit >= more {
    unit = @units[@at]
    @at += 1
    scale *= more
    number += (unit - 1) * scale  // The 1 takes away the last unit's top bit.
  }

  number
}

test "numbers are read back as they were written" (numbers: List<Size>) {
  all = numbers + [0, more - 1, more, more * more - 1, more * more]
  var packed = Packed()
  for number in all { packed.push(number) }

  var reader = packed.reader()
  for number in all { expect reader.next() == number }
  expect not reader.has_more()
}
