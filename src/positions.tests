fn position_of_x(text: Str) -> Text { "{Index(text).locate(text.bytes.find_or_end('x'))}" }

expect position_of_x("") == "1:1" and position_of_x("a\tx") == "1:3"
expect position_of_x("a\n\r\n\rbx") == "4:2"
expect position_of_x("“é”—🙂x") == "1:6"

test "a line ending or a character can straddle a checkpoint" {
  lead = "a".repeat(each(stride - 6..stride + 2))
  expect position_of_x("{lead}\r\n🙂x") == "2:2"
}
