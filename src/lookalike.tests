import ./sample_replies { Attempted, content_of }
import ./samples { roof }
import ./vote { Vote }

fn is_doubtful(id: Str, line: Str) -> Bool {
  var motions = samples.sample_plan().motions
  motions[roof].id = id
  looks_like_answer(motions, line)
}

test "the word proxy needs nothing after it" {
  expect is_doubtful("roof", each("proxy", "- Proxy?", "Proxy forms are attached."))
}

test "an answer has to come after the id, and not be part of it" {
  expect not is_doubtful("no-pets", "No-pets is a harsh rule")
  expect not is_doubtful("pets-no", "Pets-no is a harsh rule")
  expect is_doubtful("no", "no - no") and not is_doubtful("no", "No thanks")
}

test "an id is matched whole, as it's spelled" {
  expect not is_doubtful("roof-fund", each("Roof fund has no money", "roof - no"))
  expect not is_doubtful("2", "12 - no") and is_doubtful("2", "2. No")
}

test "any line can be judged, and a word in front makes it prose" (line: Text) {
  _ = is_doubtful("roof", line)
  expect not is_doubtful("roof", "Hello {line}")
}

// The id that the second motion has. An id can look like a bullet, a list number or an answer.
table Id   | text: Str {
  word     | "roof"
  number   | "2"
  letter   | "b"
  dated    | "2027-roof"
  marked   | "_roof_"
  negative | "no-pets"
}

fn vote_with_id(id: Str) -> Vote {
  var plan = samples.sample_plan()
  plan.motions[roof].id = id
  samples.vote_from(plan)
}

test "an answer, however it's written, is counted or refuses the whole reply" (
  id: Id,
  attempted: Attempted,
  is_first: Bool,
) {
  line = attempted.line(id.text)
  body = if is_first { "{line}\nbudget: yes" } else { "budget: yes\n{line}" }
  match content_of(vote_with_id(id.text), body) {
    :accepted(said) => {
      expect said.has(attempted.instruction()) and said.has(:ballot(samples.budget, :yes))
    }
    :refused(reason) => expect reason.contains(unicode.trim(line).replace("\t", " "))
  }
}
