fn needed(text: Str, whole: Int) -> Int? { Threshold.parse(text)?.needed(whole) }

test "a share is rounded up to a whole weight" {
  expect needed("50%", 10) == 5 and needed("50%", 11) == 6
  expect needed("2/3", 9) == 6 and needed("2/3", 10) == 7
  expect needed("66.67%", 9) == 7
  expect needed("100%", Int.max_value()) == Int.max_value()
}

test "exactly half isn't more than half" {
  expect needed("more than 50%", 10) == 6 and needed("more than 1/2", 11) == 6
}

test "a plain number is a weight" { expect needed("7", 100) == 7 }

test "a threshold that's unreadable, zero or over the whole is refused" {
  text = each("", "half", "0", "0%", "-5%", "101%", "3/2", "1/0", "0.5", "more than 100%", "5 %")
  expect Threshold.parse(text) is none
}
