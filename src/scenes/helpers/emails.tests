// Reads the letters that have gone out, and delivers the owners' mail.
import server/scenarios { Checkpoint, OutgoingCall, wait, write_file }
import /src/samples
import ./commands { now, shown }

// Returns the letters to an address whose subject has these words.
pub fn letters_to(address: Str, heading: Str) -> List<OutgoingCall> {
  Checkpoint {}.outgoing_calls("MAIL {address}")
    .filter(mail => mail.header("subject").contains(heading))
}

pub fn last_letter(address: Str) -> OutgoingCall {
  copy (letters_to(address, "").last() else panic("no letter went to {address}"))
}

pub fn code_of(address: Str) -> Text {
  (last_letter(address).header("subject").cut_text("[vote-").1 else "").trim_suffix("]")
}

pub fn reminded(address: Str) -> Int { letters_to(address, "reminder").size }

const elm_owners: List<Text> = ["ann", "bo", "cy", "di"]

// Returns how many of these letters each owner has had.
pub fn each_has_had(heading: Str) -> List<Int> {
  elm_owners.map(id => letters_to("{id}@x.test", heading).size)
}

pub fn asks_only_about_roof(letter: OutgoingCall, closes: Moment) -> Bool {
  letter.body.contains("three words:\n  roof: yes, no or abstain\n\n")
    and letter.body.contains("arrive before\n{shown(closes)}.")
    and not letter.body.contains("budget")
}

// Returns a reply to a letter with that subject. Each of `headers` ends with a line feed.
pub fn email_from(address: Str, subject: Str, text: Str, headers: Str) -> Text {
  "From: {address}\nSubject: Re: {subject}\n{headers}\n{text}\n"
}

// Returns a reply to the last letter that went to `address`, which quotes it.
pub fn reply_from(address: Str, text: Str) -> Text {
  letter = last_letter(address)
  quoted = letter.body.lines().map(line => "> {line}\n").join("")
  id = "Message-ID: <{now().ms()}.{address}>\n"
  email_from(address, letter.header("subject"), "{text}\n\n{quoted}", id)
}

// Returns a reply to an owner's first ballot, which quotes nothing.
pub fn answer_from(id: Str, text: Str, headers: Str = "") -> Text {
  address = "{id}@x.test"
  email_from(address, letters_to(address, "ballot")[0].header("subject"), text, headers)
}

pub fn deliver(email: Str) {
  wait(1s)
  write_file("v/inbox/new/{now().ms()}", email)
}

// Delivers an email whose file was written that much later than now, or earlier.
pub fn deliver_stamped(email: Str, offset: Duration) {
  scenarios.move_clock(offset)
  write_file("v/inbox/new/stamped", email)
  scenarios.move_clock(0s - offset)
}

pub fn reply(address: Str, text: Str) { deliver(reply_from(address, text)) }

pub fn answer(id: Str, text: Str) { deliver(answer_from(id, text)) }

pub fn bounce(address: Str) {
  deliver(samples.bounce_of(last_letter(address).header("message-id")))
}
