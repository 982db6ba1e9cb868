test "a chain is followed to the first owner with a ballot" {
  expect follow([false, false, true, true], [1, 2, 3, none])
    == [:ballot(2, 2), :ballot(2, 1), :ballot(2, 0), :ballot(3, 0)]
}

test "a chain may end with someone who hasn't answered" {
  expect follow([false, false], [1, none]) == [:silence(1, 1), :silence(1, 0)]
}

test "a circle casts no vote, for its members or for those who lead into it" {
  expect follow([false, false, false, false], [1, 2, 1, 3]) == [:circle, :circle, :circle, :circle]
}

test "one member's own ballot opens a circle" {
  expect follow([false, true, false], [1, 2, 0]) == [:ballot(1, 1), :ballot(1, 0), :ballot(1, 2)]
}

test "a chain of 200,000 owners" {
  size = 200_000
  proxies = List<Size?>.filled_by(size, owner => (owner + 1) % size)
  expect follow(List.filled(size, false), proxies).all(end => end is :circle)
  expect follow(List.filled_by(size, owner => owner == 0), proxies)[1] == :ballot(0, size - 1)
}
