// Counts each number's uses. Only the low bits of a count change often, so they're kept together,
// where they take little of the cache.

pub type Tallies { low: List<u16> = [], carries: List<Size> = [] }

pub fn Tallies.new() -> Tallies { Tallies {} }

pub fn Tallies.add_number(edit self) {
  @low.push(0)
  @carries.push(0)
}

pub fn Tallies.count(edit self, numbers: [u32]) { count_into(edit @low, edit @carries, numbers) }

fn count_into(edit low: [u16], edit carries: [Size], numbers: [u32]) {
  for number in numbers {
    low[number] = low[number] +% 1
    if low[number] == 0 { carries[number] += 1 }
  }
}

pub fn Tallies.get(self, number: Int) -> Size { (@carries[number] << 16) + @low[number] }

test "a count goes past 16 bits" {
  var tallies = Tallies()
  tallies.add_number()
  tallies.count(List.filled(70_000, u32(0)))
  expect tallies.get(0) == 70_000
}
