import ./samples

fn is_doubtful(id: Str, line: Str) -> Bool {
  var motions = samples.sample_plan().motions
  motions[samples.roof].id = id
  looks_like_answer(motions, line)
}

test "the word proxy needs nothing after it" {
  expect is_doubtful("roof", each("proxy", "- Proxy?", "Proxy forms are attached."))
}

test "an answer has to come after the id, and not be part of it" {
  expect not is_doubtful("no-pets", "No-pets is a harsh rule")
  expect not is_doubtful("pets-no", "Pets-no is a harsh rule")
  expect is_doubtful("no", "no - no") and not is_doubtful("no", "No thanks")
}

test "an id is matched whole, as it's spelled" {
  expect not is_doubtful("roof-fund", each("Roof fund has no money", "roof - no"))
  expect not is_doubtful("2", "12 - no") and is_doubtful("2", "2. No")
}

test "any line can be judged, and a word in front makes it prose" (line: Text) {
  _ = is_doubtful("roof", line)
  expect not is_doubtful("roof", "Hello {line}")
}
