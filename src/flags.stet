// A list of Bools at one bit each, which keeps one for a whole vocabulary in the fastest cache.

pub type Flags { bits: List<u32> = [], pub readonly size: Size = 0 }
  where bits.size == (size + 31) / 32
  claim every index in @size..32 * @bits.size { not has_bit32(@bits[index / 32], index % 32) }

pub spec fn Flags.is_set(self, index: Int) -> Bool {
  0 <= index < @size and has_bit32(@bits[index / 32], index % 32)
}

pub fn Flags.new(values: [Bool] = []) -> Flags {
  claim result.size == values.size
    and every index, value in values { result.is_set(index) == value }

  var flags = Flags {}
  for value in values { flags.push(value) }
  flags
}

pub fn Flags.push(edit self, value: Bool) {
  claim @size == old @size + 1 and @is_set(old @size) == value
  claim every index in 0..old @size { @is_set(index) == (old self).is_set(index) }

  if @size % 32 == 0 { @bits.push(0) }
  @bits[@size / 32] |= u32(value) << (@size % 32)
  @size += 1
}

pub inline fn Flags.has(self, index: u32) -> Bool {
  claim result == @is_set(index)

  (@bits[index >> 5] >> Int(index & 31)) & 1 == 1
}

// Returns a bit for each of 16 indexes.
pub inline fn Flags.gather(self, indexes: [u32]) -> u16 {
  require indexes.size == 16
  claim every k in 0..16 { has_bit(result, k) == @is_set(indexes[k]) }

  var places = [u32(0); 16], row = [u32(0); 16], found: u16 = 0
  for k in 0..16 { places[k] = indexes[k] >> 5 }
  for k in 0..16 { row[k] = @bits[places[k]] }
  prove every k in 0..16 {
    ((row[k] >> Int(indexes[k] & 31)) & 1 == 1) == @is_set(indexes[k])
  }

  for k in 0..16 {
    invariant every lane in 0..16 {
      has_bit(found, lane) == (lane < k and @is_set(indexes[lane]))
    }

    is_set = (row[k] >> Int(indexes[k] & 31)) & 1 == 1
    found |= if is_set { u16(1) << k } else { 0 }
  }

  found
}

test "flags are read back as they were pushed" (values: List<Bool>) {
  flags = Flags(values.repeat(9))
  for index, value in values.repeat(9) { expect flags.has(u32(index)) == value }
}
