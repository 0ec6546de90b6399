fn saved_entry(excerpts: Str, distance: Int = 10) -> SavedEntry {
  SavedEntry { distance, excerpts: excerpts.words().list() }
}

fn KeepList.keeps_uses(self, excerpts: Str, distance: Size = 10) -> Bool {
  @keeps(excerpts.words().list(), distance)
}

test "an entry stays kept if it loses a use, and comes back if it gains or changes one" {
  list = KeepList([saved_entry("a b c")])
  expect list.keeps_uses(each("a b c", "c a b", "a c"))
  expect not list.keeps_uses(each("a b c d", "a b C", "d e"))
}

test "each saved line stands for one use" {
  list = KeepList([saved_entry("a a b"), saved_entry("a a b")])
  expect list.keeps_uses(each("a a", "a b a")) and not list.keeps_uses(each("a a a", "a b b"))
}

test "a single saved entry has to have every use, and the distance" {
  list = KeepList([saved_entry("a b"), saved_entry("b c"), saved_entry("a b c", 21)])
  expect list.keeps_uses("b c") and not list.keeps_uses("a b c")
}

test "the distance may fall to half" {
  list = KeepList([saved_entry("a b", 35), saved_entry("c d", 34)])
  expect list.keeps_uses("a b", each(18, 35, 1000)) and not list.keeps_uses("a b", 17)
  expect list.keeps_uses("c d", 17) and not list.keeps_uses("c d", 16)
}

expect not KeepList([]).keeps_uses("a b") and not KeepList([saved_entry("")]).keeps_uses("a b")
