import time
import ./post { Attempt }
import ./samples { ann, hour, roof, sample_vote }

fn reply(headers: Str, body: Str) -> Text {
  "From: Ann <ANN@x.test>\r\nSubject: Re: ballot\r\n [vote-c0]\r\n{headers}\r\n{body}\r\n"
}

fn meaning(vote: Vote, raw: Str) -> Event? { interpret(vote, raw, "f", hour(5)) }

fn answer_in(vote: Vote, raw: Str) -> Answer {
  some(:answered(answer)) = meaning(vote, raw) else panic("it isn't an answer")
  answer
}

test "a reply with an owner's code, from their address, is their answer" {
  answer = answer_in(sample_vote(), reply("", "roof: no"))
  expect answer.owner == ann and answer.content == :accepted([:ballot(roof, :no)])
}

test "nobody else can answer for an owner" {
  var vote = sample_vote()
  raw = reply("", "roof: no")
  expect meaning(vote, raw.replace("c0", each("", "c", "c00")))
    == :set_aside("f", "its subject has no owner's code")
  expect answer_in(vote, raw.replace("ANN@", "bo@")).content
    == :refused(`it came from "bo@x.test", which isn't on the roll for this owner`)
  expect answer_in(vote, reply("From: bo@x.test\r\n", "roof: no")).content is :refused(_)

  vote.apply(:readdressed(ann, ["ann@x.test"], "ff"))
  expect answer_in(vote, raw).content == :refused("it replies to a ballot that has been replaced")
}

test "a date is believed only if it's between the opening and the arrival" {
  (written, dated) = each((3, 3), (-1, 5), (9000, 5))
  raw = reply("Date: {time.format_http(hour(written))}\r\n", "roof: no")
  expect answer_in(sample_vote(), raw).dated == hour(dated)
}

test "an automatic reply is ignored, and a truncated one is refused" {
  expect meaning(sample_vote(), reply("Auto-Submitted: auto-replied\r\n", "roof: no")) is none
  cut_off = reply("Content-Type: multipart/mixed; boundary=b\r\n", "--b\r\n\r\nroof: no")
  expect answer_in(sample_vote(), cut_off).content == :refused("the email was damaged on its way")
}

test "a bounce is traced to its letter, and a delay is ignored" {
  var vote = sample_vote()
  vote.apply(:attempted(Attempt {
    id: "a1",
    letter: vote.post.ballot(ann),
    address: "",
    at: hour(0),
  }))

  bounce = samples.bounce_of("<quorum-letter-a1@elm.test>")
  expect meaning(vote, bounce) == :delivery("a1", :bounced("smtp; 550 no such user"), hour(5))
  expect meaning(vote, bounce.replace("failed", "delayed")) is none
  expect meaning(vote, bounce.replace("a1", "a2")) is some(:set_aside(_, _))

  old_form = "From: MAILER-DAEMON@x.test\nSubject: failure notice\n\nquorum-letter-a1"
  expect meaning(vote, old_form) == :delivery("a1", :bounced("failure notice"), hour(5))
}

test "damaged mail never stops the program" (is_bounce: Bool, position: u16, junk: List<u8>) {
  raw = if is_bounce { samples.bounce_of("") } else { reply("", "roof: no\r\nproxy: bo") }
  at = Int(position) % raw.size
  _ = interpret(sample_vote(), concat([raw.bytes[..at], junk, raw.bytes[at..]]), "f", hour(5))
}
