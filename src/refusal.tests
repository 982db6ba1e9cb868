import ./vote { Reception }

test "the refusals in an older journal are told apart by their words" {
  (reason, reception) = each(
    ("it replies to a ballot that has been replaced", Reception.strangers),
    (`it came from "", which isn't on the roll for this owner`, Reception.strangers),
    ("the secretary cancelled it", Reception.strangers),
    (`"it came from me: no" doesn't name a motion`, Reception.refused),
  )
  expect vote.Content.refused(reason).reception() == reception
}

test "each kind of refusal is read back as it was written" {
  expect kind_of(cancelled) == :cancelled and kind_of(old_code) == :old_code
  expect kind_of(wrong_address("eve@x.test")) == :wrong_address
  expect kind_of(no_answer("roof")) == :no_answer
  for reason in [late, damaged, own_proxy] {
    expect kind_of(reason) == :other and quoted_lines(reason).is_empty()
  }
}

test "the sealing is given each line that a refusal quotes" {
  line = each("roof: no", `"roof": no"`, cancelled, "it came from me: no")
  reason = bad_line(line, each(Fault.all))
  expect kind_of(reason) == :other and quoted_lines(reason) == [line]
  expect quoted_lines(conflict("roof: yes", line)) == ["roof: yes", line]
}
