fn parse_rows(rows: Str) -> Roll { Roll.parse("home,weight,owner,name,email\n{rows}") }

fn refusal(rows: Str) -> Text {
  _ = parse_rows(rows) catch e { return e.message }
  "accepted"
}

test "a home may have several owners, and an owner several homes" {
  roll = parse_rows("1 Elm,2,ann,Ann,a@x.test\n1  elm,2,Bo,Bo,\n,,,,\n2 Elm,3,ANN,Ann,a@x.test\n")
  expect roll.homes == [
    Home { name: "1 Elm", weight: 2, owners: [0, 1] },
    Home { name: "2 Elm", weight: 3, owners: [0] },
  ]
  expect roll.owners[1] == Owner { id: "bo", name: "Bo", addresses: [] }
  expect roll.total_weight() == 5
}

test "an owner is found by id, full name or address" {
  roll = parse_rows("A,1,ann,Ann Lee,a@x.test; b@x.test\nA,1,bo,Bo Lee,b@x.test\nB,1,cy,Bo,\n")
  mailboxes = roll.owners.map(owner => Mailbox { addresses: owner.addresses, code: "" })
  expect roll.find_owners(mailboxes, each("Ann", "ann  lee", "A@x.test")) == [0]
  expect roll.find_owners(mailboxes, "bo") == [1]
  expect roll.find_owners(mailboxes, "b@x.test") == [0, 1]
  expect roll.find_owners(mailboxes, "Lee") == []
}

test "a roll that contradicts itself is refused, with the line" {
  expect refusal("A,1,a,Ann,\nA,2,b,Bo,") == "line 3: A has another weight on an earlier line"
  expect refusal("A,1,a,Ann,\nA,1,a,Ann,") == "line 3: a is listed twice for A"
  expect refusal("A,1,a,Ann,\nB,1,a,Al,")
    == "line 3: a has another name or email on an earlier line"
}

test "a weight is a whole number, and the total has to fit" {
  expect refusal("A,{each("1.5", "-1", "")},a,Ann,").contains("weight")
  expect refusal(each("", "A,0,a,Ann,")) == "no home has any voting weight"
  expect refusal("A,{Int.max_value()},a,Ann,\nB,1,b,Bo,") == "line 3: the total weight is too large"
}

test "ids, names and addresses have to be usable in a letter" {
  expect refusal("A,1,a b,Ann,") == `line 2: the id "a b" must be letters, digits, - and _`
  expect refusal("A,1,none,Ann,") == `line 2: the id "none" is for ending a proxy`
  expect refusal("A,1,a,\"A\nnn\",") == "line 2: a name must be one line of text"
  expect refusal("A,1,a,Ann,ann") == `line 2: "ann" isn't an email address`
}
