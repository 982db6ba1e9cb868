# Reviews

## 2027-01-09, of 59c8f20

I ran the built program with a relay on the loopback address. The emails were written by hand, and
didn't come from real mail programs. I tried:
- about 70 replies, with odd From lines, dates, character sets, quotations and attachments up to 40 MB;
- 16 refusal codes at each stage of SMTP, and our own letters fed back into the inbox;
- odd rolls, the largest weights, far-off closing times, linked folders and a shortened journal;
- `results` before and after `address` and `--cancel` in an extension;
- 300 replies across a closing time, with two loops of `results` and a `run` that kept being killed.

In that last trial no reply was lost, and the figures never changed. With the journal intact, I
found no way to change a closed motion's figures or to see a sealed choice, and no panic. TLS and
logins are still untried.

### Bugs, worst first

The motions are `budget` and `roof`. Each reply has its owner's code, and is from an address on the roll.

**1. An owner's quoted earlier email undoes their changed vote.** Ann sends `roof: yes`, and later
`roof: no`. She then replies on top of her first email, and her mail program quotes it with no `>`:

    budget: yes

    On Saturday, January 9, 2027, Ann Lee <ann@x.test> wrote:

    roof: yes

    On Friday, Elm vote wrote:

    == Please write your answer above this line ==

- Right: yes on the budget and still no on the roof, or else a refusal. She wrote one line, and
  README.md says that quoted lines are skipped. NOTES.md's list of what's quoted leaves this form
  out, but no owner would want a quotation to change a vote.
- Seen: it's accepted as `budget: yes; roof: yes`. With `roof: no` as her new line, it's refused,
  because `it says both "roof: no" and "roof: yes"`. The old line also counts under a header of
  `De:`, `Enviado:`, `Para:` and `Asunto:`, under one of `*From:*`, `*Sent:*`, `*To:*` and
  `*Subject:*`, and in an HTML-only reply's `<div class="yahoo_quoted">`.

**2. A wrapped sentence casts a vote, or costs one.** The reply has `Content-Type: text/plain;
format=flowed`, in which a line that ends with a space goes on in the next (RFC 3676). Its body is
one of these:

    "budget: yes\n\nI have not decided the other one, though my neighbour wants me to vote \nroof: yes.\n"
    "budget: yes\n\nI will leave the other motion for now. I have not been told what the new \nroof will cost, and no one has shown us a quote.\n"

- Right: yes on the budget and nothing on the roof, both times. The owner wrote one line of prose
  that begins with "I", which README.md and rule 9 say is skipped.
- Seen: the first is also counted as `roof: yes`. The second is refused whole, because
  `"roof will cost, and no one has shown us a quote." looks like an answer`.

**3. Our own quoted letter costs a vote.** Ann writes `budget: yes` and `roof: no`. Her unedited
ballot follows with no `>`, and starts on the same line as the words that introduce it:

    On Sat, Jan 9, 2027 at 1:13 PM, Elm vote <vote@elm.test> wrote: == Please write your answer above this line ==

- Right: both votes count. By rule 9, the letter that she quotes never costs her her vote.
- Seen: it's refused, because `"budget: yes, no or abstain" isn't just yes, no, abstain or withdraw`.

**4. A stranger at a mistyped address uses up the real owner's letters.** Cy is on the roll as
cy@typo.test. Three replies of `I am not Cy.` come from there, with a `run --once` after each. The
secretary runs `address v cy cy@x.test --cancel`, and `run --once`. Cy answers the new ballot with
`budget: yes` and `roof - no`.
- Right: Cy is told that the reply wasn't counted (rule 8). README.md said, as proved, that nothing
  at an owner's old addresses holds back a receipt from their new ones. NOTES.md gives strangers
  three letters apart from the owner's.
- Seen: the reply is refused, and no letter goes. Only `status` shows it.

**5. A refusal doesn't go to the address that the owner wrote from.** (a) Ann's addresses are
`old@x.test new@x.test`. Her ballot goes to the first, and she sends `roof: maybe` from the second.
(b) Ann has one address, and the vote closes in 30 minutes. A receipt bounces because her mailbox is
full, and she then sends `roof: maybe` from it.
- Right: the refusal goes at once to the address that she wrote from, as the receipt for `roof: yes`
  does in both cases. NOTES.md says "A reply makes its address the one to use", and rule 8 that
  she's told.
- Seen: in (a) it goes to old@x.test. In (b) `run --once` sends nothing, and the address isn't due
  another try until after closing.

**6. After `address`, a trace misstates how an owner was reached.** Di's ballot bounces from
di@gone.test. Cy gets a ballot, and votes by email. An extension closes the budget. The secretary
runs `address v di di@x.test`, `address v cy` and `run --once`.
- Right: the traces still show that Di's only ballot for the budget bounced, and that Cy was emailed
  one. The ticket has the board check the count by "how its owners were reached".
- Seen: the results so far and the final ones have `budget: ABSENT` over `Di Ross (di): ballot sent
  to di@x.test`, though that ballot asks only about the roof. They have `Cy Park (cy): no ballot
  emailed` over Cy's emailed vote. Before `address`, both lines were right.

**7. A cancelled vote is said to have counted when it didn't.** `budget: yes` and `roof: yes` come
from Ed's address. The secretary then runs `record v ed 'budget: no'`. An extension closes the
budget, and she runs `address v ed ed@new.test --cancel`.
- Right: nothing says that the email counted on the budget, since the paper had replaced it.
- Seen: the home is rightly NO, but its trace reads `budget: yes; roof: (sealed), counted only on
  budget`. Ed's letter says "Your earlier email of ... was counted only on budget".

### Known gaps, for the owner to decide

README.md or NOTES.md names each of these, apart from the last two. I saw them all.
- **An older journal changes results that have been shown,** against rule 15. With a copy from before
  Ann's reply, the closed budget went from 7 no to 5, with no warning. Cutting five bytes off a
  journal lost its last ballot, also silently.
- **A relay that refuses our sender only at RCPT TO blames the owners,** against rule 11. `553 5.7.1
  Sender address rejected` there is a deferral against the address, and `run --once` exits with 0.
- **Some votes are skipped while the rest of the reply counts:** `roof - against`, `Motion roof - no`
  and "I vote no on the roof". Only the receipt shows it.
- **A vote that's struck out counts,** if it's struck out by a style, or the email also has the line
  in a plain version.
- **Harmless lines refuse a whole reply:** `Attending: yes`, or `1 Elm` in a signature if a motion's
  id is `1`.
- **An owner may never hear that a reply failed:** after three refusals, or if it's marked as
  automatic. If an automatic one also has a botched line, the secretary doesn't hear of it either.
  Nor does anyone hear of a reply that's a link in the inbox.
- **Timely mail that a fetcher delivers after an extension's decision** misses the closed motions.
- **Owners who share an address** can vote for each other.
- **A proxy in the form that the letter asks for can be refused:** `proxy: Pat O’Brien` if the roll
  has a straight apostrophe, and `proxy: ed@x.test<mailto:ed@x.test>`. The owner is told.
- **Proxies by name are slow on a very large roll.** With 16,000 owners, reading 8,000 took 7 s, or
  22 s if the names had accents, against 0.4 s by id. With 4,000 owners it took 0.5 s.
