// A compact list of numbers. Nearly all take one u16, so reading and writing them is predictable. A
// larger one takes several, of 15 bits each, and all but the last have their top bit set.

const more = 0x8000

pub type Packed { pub readonly units: List<u16> = [] }
  claim (@units.last() else 0) < more

// The numbers that some units stand for, from a given one on.
pub spec fn decode(units: [u16], at: Int) -> [Int] {
  claim every number in result { number >= 0 }
  decreases units.size - at

  if not 0 <= at < units.size { return [] }
  rest = decode(units, at + 1)
  if units[at] < more { return [Int(units[at])] + rest }
  if rest.is_empty() { [] } else { [units[at] - more + more * rest[0]] + rest[1..] }
}

// Wherever a reader starts, it will now go on to read these numbers too.
pub spec fn Packed.extends(self, before: Packed, numbers: [Int]) -> Bool {
  before.units.size <= @units.size and every at in 0..=before.units.size {
    decode(@units, at) == decode(before.units, at) + numbers
  }
}

pub fn Packed.new(capacity: Size = 0) -> Packed {
  claim result.units.is_empty()

  var packed = Packed {}
  packed.units.reserve_exact(capacity)
  packed
}

pub inline fn Packed.push(edit self, number: Size) {
  claim @extends(old self, [number])

  if number < more { @units.push(u16(number)) } else { @push_large(number) }
  prove every at in 0..=old @units.size {
    decode(@units, at) == decode(old @units, at) + [number]
  } by {
    reads_back(old @units, number, at)
  }
}

fn Packed.push_large(edit self, number: Size) {
  claim @units == old @units + encode(number)

  var rest = number
  while rest >= more {
    @units.push(u16(more + rest % more))
    rest /= more
  }

  @units.push(u16(rest))
}

spec fn encode(number: Int) -> [u16] {
  claim result.last() is some(last) and last < more

  if number < more {
    [u16(max(number, 0))]
  } else {
    [u16(more + number % more)] + encode(number / more)
  }
}

proof fn reads_back(units: [u16], number: Int, at: Int) {
  require (units.last() else 0) < more, 0 <= number, 0 <= at <= units.size
  claim decode(units + encode(number), at) == decode(units, at) + [number]
  claim at == units.size or not decode(units, at).is_empty()
  decreases units.size - at

  if at < units.size { reads_back(units, number, at + 1) } else { reads_last(units, number) }
}

proof fn reads_last(units: [u16], number: Int) {
  require 0 <= number
  claim decode(units + encode(number), units.size) == [number]
  decreases number

  if number >= more {
    longer = units + [u16(more + number % more)]
    reads_last(longer, number / more)
  }
}

pub fn Packed.shrink_to_fit(edit self) { @units.shrink_to_fit() }

pub type Reader { units: [u16], pub readonly at: Size }

pub spec fn Reader.rest(self) -> [Int] { decode(@units, @at) }

pub inline fn Packed.reader(self, at: Size = 0) -> Reader { Reader { units: @units, at } }

pub inline fn Reader.moved_to(self, at: Size) -> Reader { Reader { units: @units, at } }

pub inline fn Reader.prefetch(self) { @units.prefetch(@at) }

pub inline fn Reader.has_more(self) -> Bool { @at < @units.size }

pub inline fn Reader.next(edit self) -> Size {
  claim (old self).rest() == [result] + @rest()

  var unit = Int(@units[@at]), number = unit, scale = 1
  @at += 1
  while unit >= more {
    invariant (old self).rest()
      == if unit < more {
        [number] + @rest()
      } else if @rest().first() is some(high) {
        [number + (high - 1) * scale * more] + @rest()[1..]
      } else {
        []
      }

    unit = @units[@at]
    @at += 1
    scale *= more
    number += (unit - 1) * scale  // The 1 takes away the last unit's top bit.
  }

  number
}

test "numbers are read back as they were written" (numbers: List<Size>) {
  all = numbers + [0, more - 1, more, more * more - 1, more * more]
  var packed = Packed()
  for number in all { packed.push(number) }

  var reader = packed.reader()
  for number in all { expect reader.next() == number }
  expect not reader.has_more()
}
