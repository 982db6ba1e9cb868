# Reviews

Bugs 1, 2, 6 and 8 have since been fixed, as has the gap about a mistyped `--signed`. The rest are open.

## 2027-01-09, of 59c8f20

I ran the built program with a relay on the loopback address. The emails were written by hand, and
didn't come from real mail programs. I tried:
- about 70 replies, with odd From lines, dates, character sets, quotations and attachments up to 40 MB;
- 16 refusal codes at each stage of SMTP, and our own letters fed back into the inbox;
- odd rolls, the largest weights, far-off closing times, linked folders and a shortened journal;
- `results` before and after `address` and `--cancel` in an extension;
- 300 replies across a closing time, with two loops of `results` and a `run` that kept being killed.

In that last trial no reply was lost, and the figures never changed. With the journal intact, I
found no way to change a closed motion's figures or to see a sealed choice, and no panic. TLS and
logins are still untried.

### Bugs, worst first

The motions are `budget` and `roof`. Each reply has its owner's code, and is from an address on the roll.

**1. An owner's quoted earlier email undoes their changed vote.** Ann sends `roof: yes`, and later
`roof: no`. She then replies on top of her first email, and her mail program quotes it with no `>`:

    budget: yes

    On Saturday, January 9, 2027, Ann Lee <ann@x.test> wrote:

    roof: yes

    On Friday, Elm vote wrote:

    == Please write your answer above this line ==

- Right: yes on the budget and still no on the roof, or else a refusal. She wrote one line, and
  README.md says that quoted lines are skipped. NOTES.md's list of what's quoted leaves this form
  out, but no owner would want a quotation to change a vote.
- Seen: it's accepted as `budget: yes; roof: yes`. With `roof: no` as her new line, it's refused,
  because `it says both "roof: no" and "roof: yes"`. The old line also counts under a header of
  `De:`, `Enviado:`, `Para:` and `Asunto:`, under one of `*From:*`, `*Sent:*`, `*To:*` and
  `*Subject:*`, and in an HTML-only reply's `<div class="yahoo_quoted">`.

**2. A wrapped sentence casts a vote, or costs one.** The reply has `Content-Type: text/plain;
format=flowed`, in which a line that ends with a space goes on in the next (RFC 3676). Its body is
one of these:

    "budget: yes\n\nI have not decided the other one, though my neighbour wants me to vote \nroof: yes.\n"
    "budget: yes\n\nI will leave the other motion for now. I have not been told what the new \nroof will cost, and no one has shown us a quote.\n"

- Right: yes on the budget and nothing on the roof, both times. The owner wrote one line of prose
  that begins with "I", which README.md and rule 9 say is skipped.
- Seen: the first is also counted as `roof: yes`. The second is refused whole, because
  `"roof will cost, and no one has shown us a quote." looks like an answer`.

**3. Our own quoted letter costs a vote.** Ann writes `budget: yes` and `roof: no`. Her unedited
ballot follows with no `>`, and starts on the same line as the words that introduce it:

    On Sat, Jan 9, 2027 at 1:13 PM, Elm vote <vote@elm.test> wrote: == Please write your answer above this line ==

- Right: both votes count. By rule 9, the letter that she quotes never costs her her vote.
- Seen: it's refused, because `"budget: yes, no or abstain" isn't just yes, no, abstain or withdraw`.

**4. A stranger at a mistyped address uses up the real owner's letters.** Cy is on the roll as
cy@typo.test. Three replies of `I am not Cy.` come from there, with a `run --once` after each. The
secretary runs `address v cy cy@x.test --cancel`, and `run --once`. Cy answers the new ballot with
`budget: yes` and `roof - no`.
- Right: Cy is told that the reply wasn't counted (rule 8). README.md said, as proved, that nothing
  at an owner's old addresses holds back a receipt from their new ones. NOTES.md gives strangers
  three letters apart from the owner's.
- Seen: the reply is refused, and no letter goes. Only `status` shows it.

**5. A refusal doesn't go to the address that the owner wrote from.** (a) Ann's addresses are
`old@x.test new@x.test`. Her ballot goes to the first, and she sends `roof: maybe` from the second.
(b) Ann has one address, and the vote closes in 30 minutes. A receipt bounces because her mailbox is
full, and she then sends `roof: maybe` from it.
- Right: the refusal goes at once to the address that she wrote from, as the receipt for `roof: yes`
  does in both cases. NOTES.md says "A reply makes its address the one to use", and rule 8 that
  she's told.
- Seen: in (a) it goes to old@x.test. In (b) `run --once` sends nothing, and the address isn't due
  another try until after closing.

**6. After `address`, a trace misstates how an owner was reached.** Di's ballot bounces from
di@gone.test. Cy gets a ballot, and votes by email. An extension closes the budget. The secretary
runs `address v di di@x.test`, `address v cy` and `run --once`.
- Right: the traces still show that Di's only ballot for the budget bounced, and that Cy was emailed
  one. The ticket has the board check the count by "how its owners were reached".
- Seen: the results so far and the final ones have `budget: ABSENT` over `Di Ross (di): ballot sent
  to di@x.test`, though that ballot asks only about the roof. They have `Cy Park (cy): no ballot
  emailed` over Cy's emailed vote. Before `address`, both lines were right.

**7. A cancelled vote is said to have counted when it didn't.** `budget: yes` and `roof: yes` come
from Ed's address. The secretary then runs `record v ed 'budget: no'`. An extension closes the
budget, and she runs `address v ed ed@new.test --cancel`.
- Right: nothing says that the email counted on the budget, since the paper had replaced it.
- Seen: the home is rightly NO, but its trace reads `budget: yes; roof: (sealed), counted only on
  budget`. Ed's letter says "Your earlier email of ... was counted only on budget".

### Known gaps, for the owner to decide

README.md or NOTES.md names each of these, apart from the last two. I saw them all.
- **An older journal changes results that have been shown,** against rule 15. With a copy from before
  Ann's reply, the closed budget went from 7 no to 5, with no warning. Cutting five bytes off a
  journal lost its last ballot, also silently.
- **A relay that refuses our sender only at RCPT TO blames the owners,** against rule 11. `553 5.7.1
  Sender address rejected` there is a deferral against the address, and `run --once` exits with 0.
- **Some votes are skipped while the rest of the reply counts:** `roof - against`, `Motion roof - no`
  and "I vote no on the roof". Only the receipt shows it.
- **A vote that's struck out counts,** if it's struck out by a style, or the email also has the line
  in a plain version.
- **Harmless lines refuse a whole reply:** `Attending: yes`, or `1 Elm` in a signature if a motion's
  id is `1`.
- **An owner may never hear that a reply failed:** after three refusals, or if it's marked as
  automatic. If an automatic one also has a botched line, the secretary doesn't hear of it either.
  Nor does anyone hear of a reply that's a link in the inbox.
- **Timely mail that a fetcher delivers after an extension's decision** misses the closed motions.
- **Owners who share an address** can vote for each other.
- **A proxy in the form that the letter asks for can be refused:** `proxy: Pat O’Brien` if the roll
  has a straight apostrophe, and `proxy: ed@x.test<mailto:ed@x.test>`. The owner is told.
- **Proxies by name are slow on a very large roll.** With 16,000 owners, reading 8,000 took 7 s, or
  22 s if the names had accents, against 0.4 s by id. With 4,000 owners it took 0.5 s.

## 2027-01-09, second review, of 8558b84

The code is the same as in the review above, so its bugs are still open, and the numbers go on from
them. I ran the built program with a relay on the loopback address, and hand-written emails. I tried:
- STARTTLS with a login: a good one, a wrong one, an untrusted certificate and a relay with no TLS.
  No password went out in the clear or to an untrusted relay. Port 465 is still untried;
- relays that limit connections, and 21 refusals of one recipient among 30 good ones;
- bounces during reminders and queries, and late, repeated and encoded reports of failure;
- 25 more forms of reply, very long and accented titles and names, and odd thresholds and dates;
- `nohup`, a journal write that fails halfway, and an inbox that's a link, which is refused;
- 16,000 owners and 20 motions through reminders, an extension and closing. `results` took under
  half a second, and the early figures matched the final ones.

I found no panic, and no wrong count of the answers that were recorded. I couldn't move the clock,
so I didn't see the retries after 1, 12 and 72 hours.

### Bugs, worst first

**8. A relay that allows fewer than eight connections slows the ballots to a trickle.** There are
200 owners. The relay takes any number of letters, on three connections at a time, and greets a
fourth with `421 4.7.0 too many connections`.
- Right: the ballots go out in seconds, since the relay is up and accepts each letter that it's
  given. With a limit of eight, one `run --once` sends all 200. NOTES.md says that letters share a
  relay's limit on connections, and not that it stops them.
- Seen: each `run --once` sends three, and exits with 3. With a limit of seven, it sends seven. `run`
  sent three each at 0, 4, 12, 28, 60 and 124 seconds. Its pause grows to five minutes, so the 200
  would take about five hours, and 4,000 over four days. `status` shows nothing amiss.

**9. One refused recipient holds up the other letters, and stops every query.** The first of 36
owners has the addresses `zo@bad.test zo@x.test`. The relay answers RCPT TO for the first of them
with `530 5.7.0 Must issue a STARTTLS command first`, and accepts everyone else. Ann and Bo, who
share a home, are recorded as `roof: yes` and `roof: no`.
- Right: README.md says that a refusal after MAIL FROM "counts against the owner's address, as a
  bounce or a deferral". So the other letters go at once, Ann and Bo are queried, `status` lists Zo,
  and her second address gets its turn.
- Seen: each `run --once` sends at most seven letters, and exits with 3. After nine runs, no query
  has gone, zo@x.test hasn't been tried, and `status` doesn't list Zo. A 530 after the letter's text
  holds up the ballots too. None of the other 20 refusals did.

**10. Every round picks a co-owner who can't be reached, so the home is never reminded.** Ann and Bo
own the only home, and both get their ballots. Ann's address then starts to give `550 5.1.1`. The
reminders are `"total": 4, "per_owner": 2`, with rounds at 3, 7 and 11 seconds, and `run` goes on
until closing at 22.
- Right: Bo is reminded in the second round. Ann's reminder has bounced, and she isn't due another
  try until after closing. NOTES.md skips an owner only "if the round already chases all that they
  could help with", and nothing is chasing this home.
- Seen: Bo gets no reminder, and the motion closes with NO QUORUM. After the last round `status` has
  `Reminders sent: 0 of 4`, and doesn't list Ann. By NOTES.md her retries last 85 hours, so I'd
  expect the same of any round in that time.

**11. Some answers are passed over while the rest of the reply counts.** (a) The reply has only HTML,
whose style shows each line on its own:

    <div style="white-space:pre-wrap">Hello,
    budget: yes
    roof: no</div><div>proxy: ed</div>

(b) The reply is plain, and our quoted letter starts straight after the owner's last word:

    budget: yes
    roof no== Please write your answer above this line ==

- Right: in (a) all three lines count, since HTML "is read in lines as it's shown" (NOTES.md). In (b)
  the roof line counts or the reply is refused, since it looks like an answer (rule 8).
- Seen: (a) is accepted as just `proxy: ed`, so Ed votes for an owner who cast her own ballot. With
  only the two votes in that block, it's refused for `"budget: yes roof: no"`. (b) is accepted as
  just `budget: yes`.

**12. A bounce doesn't move on to an address that works.** Ann's addresses are `home@x.test
work@x.test`, and her ballot reaches the first. With 30 minutes left she sends `roof: yes` from the
second, which refuses her receipt with `550 5.1.1`. Her co-owner Bo sends `roof: no`.
- Right: her receipt and query go to home@x.test. NOTES.md says "A bounce moves to the owner's next
  address at once", and has a wait only "when all have bounced". That address never has.
- Seen: two runs of `run --once` send Bo his receipt and query, and Ann nothing. `status` doesn't
  list her as unreached.

### Gaps, for the owner to decide

I saw each of these.
- **A mistyped `--signed` loses a paper ballot.** Ann emails `budget: yes`. Her later paper is entered
  as `budget: no` with `--signed 2026-01-09T12:00:00Z`, a year before the vote opened. `record` says
  "Recorded for Ann Lee.", and the home counts as YES. An email's Date from before the opening isn't
  believed, but a paper's is, and `record` doesn't say that the paper changed nothing.
- **Co-owners of many homes get a query for each.** Two who share 40 homes and disagree once get 40
  letters each.
- **A bounce that returns our headers in base64 isn't traced.** It's set aside as "a bounce of an
  unknown letter", and the owner's next address isn't tried.
