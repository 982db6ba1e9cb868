// Works out what one incoming email means: an owner's answer, a bounce, or neither.
import zone
import extra/mime
import ./instructions { printable }
import ./mail_text
import ./refusal
import ./reply_text
import ./roll { Invalid }
import ./tokens
import ./vote { Answer, Content, Event, Vote }

// Returns none for mail that needs nobody's attention, such as an out-of-office reply. `file` is
// the name that the mail is filed under.
pub fn interpret(vote: Vote, raw: [u8], file: Str, arrived: Moment) -> Event? {
  spec parsed = mime.parse(raw, mime.Limits {})
  spec headers = parsed.0.headers

  // Mail can't enter a paper ballot, change an address, or claim to have arrived at another time.
  claim result is none | some(:answered(_) | :set_aside(_, _) | :delivery(_, :bounced(_), _))
  claim if result is some(:answered(answer)) {
    answer.source is :email(_, _) and answer.arrived == arrived and answer.dated <= arrived
  }

  // An answer is accepted only with its owner's current code, and from one of their addresses.
  claim if result is some(:answered(answer)) and answer.content is :accepted(_) {
    mailbox = vote.post.mailboxes[answer.owner]
    subject_of(headers).contains(tokens.code_prefix + mailbox.code)
      and answer.source is :email(_, from)
      and is_from(headers, from)
      and mailbox.has_address(from)
  }

  claim if result is some(event) { vote.has_right_address(event) }

  // With both, an undamaged reply that can be read is accepted, for just what it says.
  claim if not is_delivery_report(vote, parsed.0)
      and not is_automatic(headers)
      and parsed.1.is_empty()
      and find_code(vote, headers) is some((code, owner))
      and vote.post.mailboxes[owner].code == code
      and sender_of(headers) is some(from)
      and vote.post.mailboxes[owner].has_address(from) {
    result is some(:answered(answer))
      and answer.owner == owner
      and answer.content == read_answer(vote, owner, parsed.0)
  }

  // An automatic email is never an answer. But one that would have been accepted doesn't vanish,
  // and the secretary is troubled with no other.
  claim if not is_delivery_report(vote, parsed.0) and is_automatic(headers) {
    if vote.is_open_at(arrived)
        and parsed.1.is_empty()
        and find_code(vote, headers) is some((code, owner))
        and vote.post.mailboxes[owner].code == code
        and sender_of(headers) is some(from)
        and vote.post.mailboxes[owner].has_address(from)
        and read_answer(vote, owner, parsed.0) is :accepted(said)
        and not vote.is_all_closed(said) {
      result is some(:set_aside(name, _)) and name == file
    } else {
      result is none
    }
  }

  (message, problems) = mime.parse(raw, mime.Limits {})
  if is_delivery_report(vote, message) { return read_report(vote, message, raw, file, arrived) }

  event = read_reply(vote, message, not problems.is_empty(), file, arrived)
  if not is_automatic(message.headers) { return event }

  // Some mail programs put the mark on what a person wrote, so the secretary should take a look.
  would_count =
    event is :answered(answer) and answer.content is :accepted(_) and not vote.is_late(answer)
  if would_count { :set_aside(file, "it's marked as automatic") } else { none }
}

fn read_reply(
  vote: Vote,
  message: mime.Part,
  is_damaged: Bool,
  file: Str,
  arrived: Moment,
) -> Event {
  (code, owner) =
    find_code(vote, message.headers) else return :set_aside(file, "its subject has no owner's code")
  from = sender_of(message.headers)
  content: Content = if impostor_reason(vote, owner, code, from) is some(reason) {
    :refused(reason)
  } else if is_damaged {
    :refused(refusal.damaged)
  } else {
    read_answer(vote, owner, message)
  }

  dated = date_written(message.headers, vote.plan.opened, arrived)
  :answered(Answer { owner, source: :email(file, from else ""), arrived, dated, content })
}

fn read_answer(vote: Vote, owner: Size, message: mime.Part) -> Content {
  body = mail_text.body_of(message)
  :accepted(instructions.parse(vote, owner, reply_text.lines_to_read(body))) catch Invalid(e) {
    :refused(e.message)
  }
}

fn subject_of(headers: mime.Headers) -> Text { headers.get_text("subject") else "" }

// Returns the code in the subject, and the owner whose code it is or was.
fn find_code(vote: Vote, headers: mime.Headers) -> (Text, Size)? {
  codes = tokens.codes_in(subject_of(headers))
  code = try codes.first_where(each => vote.post.owner_by_code.has(each))
  owner = try vote.post.owner_by_code.get(code)
  (code, owner)
}

// A From line can be forged, and a code can be forwarded by mistake, so an answer needs both.
fn impostor_reason(vote: Vote, owner: Size, code: Str, from: Text?) -> Text? {
  mailbox = vote.post.mailboxes[owner]
  if code != mailbox.code { return refusal.old_code }
  if from is some(address) and roll.find_address(mailbox.addresses, address) is not none {
    return none
  }

  refusal.wrong_address(from else "")
}

// The email has one From line, which has this address and no other.
spec fn is_from(headers: mime.Headers, address: Str) -> Bool {
  headers.get_all("from") is [field]
    and mime.parse_mailboxes_strict(field) returns [mailbox]
    and mailbox.address == address
}

// The address is repeated in letters, so it has to be short and printable. It isn't tidied up,
// since that could turn it into an owner's.
fn sender_of(headers: mime.Headers) -> Text? {
  claim if result is some(address) { is_from(headers, address) }

  [field] = headers.get_all("from") else return none
  [mailbox] = (mime.parse_mailboxes_strict(field) catch _ { return none }) else return none
  if mailbox.address.size > 254 or printable(mailbox.address) != mailbox.address { return none }
  mailbox.address
}

// A date that can't be right comes from a wrong clock, and would put answers out of order.
fn date_written(headers: mime.Headers, opened: Moment, arrived: Moment) -> Moment {
  written = zone.parse_email_date(headers.get_text("date") else "")?.moment() else return arrived
  if opened <= written <= arrived { written } else { arrived }
}

fn lower_header(headers: mime.Headers, name: Str) -> Text {
  (headers.get_text(name) else "").trim().lower_ascii()
}

fn is_automatic(headers: mime.Headers) -> Bool {
  lower_header(headers, "auto-submitted").starts_with("auto-")
    or lower_header(headers, "precedence") == "auto_reply"
    or headers.get("x-autoreply") is not none
    or headers.content_type() == "multipart/report"
}

fn status_part(message: mime.Part) -> read mime.Part? {
  message.parts.first_where(part => part.headers.content_type().ends_with("delivery-status"))
}

fn is_delivery_report(vote: Vote, message: mime.Part) -> Bool {
  status_part(message) is not none or is_from_server(vote, message.headers)
}

// An owner who runs their own mail may really be its postmaster.
fn is_from_server(vote: Vote, headers: mime.Headers) -> Bool {
  from = lower_header(headers, "from")
  if not from.contains("mailer-daemon") and not from.contains("postmaster@") { return false }
  address = sender_of(headers) else return true
  vote.find_owners(address).is_empty()
}

fn read_report(vote: Vote, message: mime.Part, raw: [u8], file: Str, arrived: Moment) -> Event? {
  reason = try failure_reason(message, vote.plan.title)
  ids = tokens.attempts_in(raw)
  id = ids.first_where(each => vote.has_attempt(each))
    else return :set_aside(file, "it's a bounce of an unknown letter")

  :delivery(id, :bounced(printable(reason.first_bytes(200))), arrived)
}

// Returns none if the report says only that the mail is delayed, or was delivered.
fn failure_reason(message: mime.Part, title: Str) -> Text? {
  status = status_part(message) else {
    // Older servers don't use the standard form (RFC 3464). Their subject may go on to repeat ours,
    // which starts with the title.
    subject = lower_header(message.headers, "subject")
    words = subject.cut_text("{title.trim().lower_ascii()}:").0.trim()
    return if words.contains("delay") or words.contains("warning") { none } else { words }
  }

  var has_failed = false, reason = "the mail came back"
  for line in status.text_lossy().lines() {
    (name, some(value)) = line.cut(':') else continue
    if name.equals_no_case_ascii("diagnostic-code") { reason = value.trim() }
    if name.equals_no_case_ascii("action") and value.trim().lower_ascii().starts_with("failed") {
      has_failed = true
    }
  }

  if has_failed { reason } else { none }
}
