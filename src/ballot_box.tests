import ./samples { hour }

test "a changed ballot replaces the old one on that motion alone" {
  var box = BallotBox.new(2, 1)
  box.put(0, :ballot(0, :yes), hour(1))
  box.put(0, :ballot(1, :yes), hour(1))
  box.put(0, :ballot(0, :no), hour(each(1, 2)))
  expect box.ballots == [[:no], [:yes]]
}

test "an older ballot that arrives late doesn't undo a change or a withdrawal" {
  var box = BallotBox.new(1, 1)
  change = each(some(Choice.no), none)
  box.put(0, :ballot(0, change), hour(2))
  box.put(0, :ballot(0, :yes), hour(1))
  expect box.ballots == [[change]]
}

test "a later proxy leaves a ballot standing" {
  var box = BallotBox.new(1, 2)
  box.put(0, :ballot(0, :yes), hour(1))
  box.put(0, :proxy(1), hour(2))
  expect box.ballots == [[:yes, none]] and box.holders == [1, none]
}
