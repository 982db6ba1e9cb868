// Ann's replies in the sample vote, for the tests of how mail is read.
import extra/mime
import ./count
import ./incoming
import ./instructions
import ./letters
import ./mail_text
import ./post { Attempt }
import ./reply_text
import ./samples { ann, hour, roof, sample_vote }
import ./vote { Answer, Content, Event, Vote }

pub fn reply(headers: Str, body: Str) -> Text {
  "From: Ann <ANN@x.test>\r\nSubject: Re: ballot\r\n [vote-c0]\r\n{headers}\r\n{body}\r\n"
}

pub fn meaning(vote: Vote, raw: Str) -> Event? { incoming.interpret(vote, raw, "f", hour(5)) }

pub fn answer_in(vote: Vote, raw: Str) -> Answer {
  some(:answered(answer)) = meaning(vote, raw) else panic("it isn't an answer")
  answer
}

pub fn content_of(vote: Vote, body: Str) -> Content {
  answer_in(vote, reply("Content-Type: text/plain; charset=utf-8\r\n", body)).content
}

pub fn content_of_html(body: Str) -> Content {
  answer_in(sample_vote(), reply("Content-Type: text/html\r\n", "<p>budget: yes</p>{body}")).content
}

// Returns the lines of a body that are read for answers.
pub fn lines_of(media_type: Str, body: Str) -> List<Text> {
  raw = "Content-Type: {media_type}\n\n{body}"
  shown = mail_text.body_of(mime.parse(raw, mime.Limits {}).0)
  reply_text.lines_to_read(shown).map(line => copy line.text)
}

// Returns our letter to Ann, who has voted yes on the roof, with `mark` before each line.
pub fn quoted_letter(topic: post.Topic, mark: Str) -> Text {
  var vote = sample_vote()
  vote.apply(:answered(answer_in(vote, reply("", "roof: yes"))))
  letter = post.Letter { owner: ann, topic }
  attempt = Attempt { id: "a1", letter, address: "ann@x.test", at: hour(5) }
  mail = letters.compose(vote, letters.Survey { counts: vote.counts(), prospects: [] }, attempt)
  mail.text.lines().map(line => "{mark}{line}\n").join("")
}

// Replies are built from these parts, so a test knows what each line is without reading it.

pub table Front | text: Str {
  nothing       | ""
  indent        | " \t\u{a0}"
  dash          | "- "
  bullet        | "•\u{a0}"
  ring          | "o\t"
  arrow         | "-> "
  tick          | "✔\u{fe0f}"
  stars         | "**"
  underscore    | "_"
  quotes        | "“"
  number        | "2. "
  bare_number   | "12 "
  tight_number  | "1)"
  long_number   | "(101) "
  outline       | "* 2.1 *"
  letter        | "b) "
  subitem       | "1a. "
  roman         | "IV. "
  checkbox      | "- [x] "
}

pub table Gap | text: Str {
  space       | " "
  colon       | ": "
  dash        | " - "
  hyphen      | "-"
  long_dash   | "—"
  equals      | "="
  underscore  | "_ _"
  words       | " repairs: I say "
}

pub table Ending | text: Str {
  nothing        | ""
  period         | "."
  star           | "*"
  underscore     | "_"
  reason         | ", on balance"
  colon          | " (note: see me)"
}

pub type Meant = ballot(count.Choice?) | proxy
pub data Attempted { front: Front, meant: Meant, gap: Gap, ending: Ending, is_upper: Bool }

pub fn Attempted.line(self, id: Str) -> Text {
  (key, value) = match @meant {
    :ballot(choice) => (id, choice?.name else "withdraw")
    :proxy => ("proxy", "Cy Park")
  }

  line = "{@front.text}{key}{@gap.text}{value}{@ending.text}"
  if @is_upper { line.upper_ascii() } else { line }
}

pub fn Attempted.instruction(self) -> instructions.Instruction {
  match @meant {
    :ballot(choice) => :ballot(roof, choice)
    :proxy => :proxy(samples.cy)
  }
}

pub table Prose     | text: Str {
  no_answer_word    | "Roof repairs can wait."
  longer_than_id    | "Roofers said no."
  id_and_digit      | "Roof2 has no leak"
  id_and_accent     | "Roofé said no"
  starts_of_words   | "Budget notes came yesterday, on withdrawals."
  ends_of_words     | "Roof of the casino hurts my eyes"
  accent            | "Budget for Noël"
  combining_accent  | "Budget for No\u{301}ra"
  id_comes_later    | "I vote no on the roof"
  answer_then_id    | "No roof for me"
  after_article     | "A roof is no small thing"
  after_postscript  | "P.S. Roof work is no fun"
  after_year        | "2027 budget has no slack"
  longer_than_proxy | "Proxying is too hard"
  proxy_comes_later | "My proxy can wait"
}

// Lines that say who wrote an earlier email.
pub table Credit | text: Str {
  english        | "On Saturday, January 9, 2027, Ann Lee <ann@x.test> wrote:"
  french         | "Le 9 janv. 2027, Ann <ann@x.test> a écrit\u{a0}: "
  bare           | "<ANN+vote@x.test>:"
  spaced         | "El sábado, Zoë (< zoë@x.test >) escribió:"
  linked         | "Am 09.01.2027 schrieb Ann <3 <ann@x.test<mailto:ann@x.test>>:"
  chinese        | "Ann <ann@x.test> 于2027年1月9日写道："
}
