# quorum

This program runs a homeowners' written vote by email, for the association's secretary. It sends the
ballots, retries addresses that bounce, and takes in votes and proxies. It queries co-owners who
disagree, and spends a limited number of reminders on the motions that are short of their quorum.
Voting on those can be extended. At closing it writes the results, with a trace that shows how each
home was counted.

## Try it

This example takes a vote from opening to results, for the five homes in
[example/roll.csv](example/roll.csv). Run `stet build`, and then paste it all at once, since the vote
closes after 15 seconds. It needs GNU `date`, as on Linux.

```sh
cat > tmp/plan.json <<END
{"title": "Elm vote", "from": "vote@example.com",
 "closes": "$(date -u -d '15 seconds' +%FT%TZ)",
 "motions": [{"id": "roof", "text": "Replace the roof.", "quorum": "3/5"}]}
END
tmp/main open tmp/vote --plan tmp/plan.json --roll example/roll.csv

# Send the ballots, and have Ed reply to his.
SMTP=log tmp/main run tmp/vote --once 2> tmp/letters.txt
subject=$(grep -o 'ballot for Ed Wu .*]' tmp/letters.txt)
printf 'From: ed@example.com\nSubject: %s\n\nroof: yes\n' "$subject" > tmp/vote/inbox/new/1

# Enter two papers, run the vote to its close, and show the last home's trace.
tmp/main record tmp/vote flo 'proxy: ed'
tmp/main record tmp/vote di 'roof: no'
SMTP=log tmp/main run tmp/vote 2>> tmp/letters.txt
tmp/main results tmp/vote | tail -n 6
```

It prints this, with your own times:

```text
Opened Elm vote, for 5 homes.
Elm vote: closes at 2027-01-09T14:52:11Z

Motion  Taking part  Needed
roof        0 of 20      12  short by 12

Reminders sent: 0 of 0

Owners that email isn't reaching:
  Flo Gray (flo): has no address, and needs paper
Recorded for Flo Gray.
Recorded for Di Ross.
Elm vote: closed at 2027-01-09T14:52:11Z, total weight 20

Motion  Outcome  Taking part  Needed  Yes  No  Abstain  Disputed  Absent
roof    PASSED            15      12   11   4        0         0       5

roof - Replace the roof.
  To pass it needed 8 yes, of the 15 cast yes or no.

5 Elm (weight 6)
  roof: YES
    Flo Gray (flo): yes, by proxy flo > ed
  Flo Gray (flo): no ballot emailed, 0 reminders
    proxy: ed [dated 2027-01-09T14:51:56Z, arrived 2027-01-09T14:51:56Z, on paper]
```

`SMTP=log` prints the letters and marks them as sent, so use it only on a trial folder. To try again,
remove tmp/vote.

## Running a vote

Write a roll and a plan, and `open` the vote in a new folder. Connect it to your mail, as described
below, and leave `run` going until the vote closes. Meanwhile, `record` any paper ballots, and look
at `status` for owners who need your help.

| Command | What it does |
|-|-|
| `open FOLDER --plan FILE --roll FILE` | Starts a vote. The motions, homes and weights are fixed from here on. |
| `run FOLDER` | Sends and reads mail until closing, then writes FOLDER/results.txt. It can be stopped and started again. With `--once`, as from cron, it does what's due and stops, and keeps working while it waits on a query. |
| `record FOLDER OWNER LINES...` | Enters a paper ballot or proxy, before closing. Add `--signed TIME` if the owner may have emailed since. |
| `address FOLDER OWNER [EMAILS...]` | Replaces an owner's addresses. They get a new ballot, and their latest receipt and any open query again. The old ballot stops working, but replies that have already arrived still count, unless you add `--cancel`. |
| `extend FOLDER --plan FILE` | Keeps voting open on the motions that are short at the closing time. Ask before that time. |
| `status FOLDER` | Shows participation and what needs the secretary, but not which way anyone voted. |
| `results FOLDER` | Prints the results and traces, once `run` has closed the last motion. Before that, it prints those of any motions that an extension has left closed. |

The other commands work while `run` is running. The exit code is 1 for a refusal, 2 for a bad
option, setting or file access, and 3 if `run --once` couldn't use the relay.

**A paper's `--signed`** is refused if it's in the future, or from before the second in which the vote
opened. If a later answer outranks some of the paper's lines, `record` ends by naming them, as in
`A later answer stands on: budget, proxy.` Mail that's still in the inbox isn't looked at for that.

**If a ballot went to the wrong person,** correct the address with `address --cancel`. That cancels
each of the owner's accepted emails from an address that isn't in the new list, including mail
that's still in the inbox, and addresses that were removed earlier. Whatever they replaced stands
again. Paper is never cancelled. Cancelling is final, is refused after closing, and leaves closed
motions as they were. Without the option, `address` says how many replies it would have cancelled,
if any.

**If a motion may fall short,** give `extend` a file ([example](example/extension.json)) with a later
`closes` and optionally `reminders`, written as in a plan. Until the extension begins, owners aren't
told, and another `extend` replaces it. Once it has begun, you can extend again.
- At the closing time, the motions that have their quorum close for good. The others stay open until
  the new time, even if they reach it sooner. If none is short, the vote closes as usual.
- The extension doesn't wait for `run`, but the notice to each owner does.
- Ballots, proxies and codes carry over. Later answers affect only open motions. A line on a closed
  motion is passed over, and the receipt says so. An answer with only such lines is refused.
- `results` gives the closed motions at once, without waiting for `run`, and their figures won't
  change. The traces list each owner's answers, but a choice on a motion that's still to come reads
  `roof: (sealed)`. A refused line that might give one away is sealed too.
- Its reminders are added to the vote's limits, and only its own rounds are used.
- Once you've asked, versions of the program from before `extend` can't read the journal.

**A trace** lists each of an owner's ballots that was tried: their first, and one for each `address`.
Each is worded by its latest try, and names any motions that had closed by then, as in `ballot bounced
from di@old.example, then ballot sent to di@new.example (after budget closed)`.

**The roll** ([example](example/roll.csv)) has a row for each owner of each home. An owner may have
several addresses, in the order to try them, or none.

**The plan** ([example](example/plan.json)) gives each motion a `quorum`, out of all the weight, and
optionally an `approval`, out of the weight cast yes or no. Write `50%`, `2/3`, `more than 50%` or a
plain weight. `reminders` limits them in all and for each owner, and lists when they go out.

**Outgoing mail** goes to the relay at `SMTP=HOST:PORT`, with TLS unless it's on this machine. If it
needs a login, set `SMTP_LOGIN=user:password@HOST`. If you move the program, keep the TLS helper
that's built beside it.

If the relay limits connections, fewer are used, and every letter that's due still goes in that run
(but see limit 11).

A relay that turns every connection away is taken to be down. So is one that refuses or defers at
MAIL FROM, as for a spent quota. That counts against no address or limit, the letters stay due, and
`run --once` exits with 3. A later refusal may be anyone's fault, so it counts against the owner's
address, as a bounce or a deferral (but see [limits](#known-limits) 9 and 10).

**Incoming mail** for the plan's `from` address has to be delivered to the Maildir FOLDER/inbox, by
your mail server or a fetcher running as the same user. A reply arrives when its file is written
there, so keep delivery going up to the deadline. Mail that has been read moves to FOLDER/filed.

**Take care of FOLDER/journal,** which is the whole record of the vote (see limit 12).

**An owner** replies to any letter, from an address on the roll, and gets a receipt:

    budget: yes
    roof: abstain
    proxy: Ed Wu

`budget: withdraw` takes a ballot back, and `proxy: none` ends a proxy.

If a line only looks like an answer, such as `roof - no` or `proxy Ann Lee`, nothing in the reply
counts. Earlier answers stand, the owner's letter quotes the line, and `status` lists them (but see
limits 1, 5 and 6). If a newer answer comes before that letter goes, its receipt tells of the
refusal too. A line looks like an answer if, ignoring case and any bullet, list number or marks in
front of it, either:
- it begins with a motion's id, and later has yes, no, abstain or withdraw, each as a whole word; or
- it begins with the whole word proxy.

Quoted lines and other prose are skipped, **even "I vote no on the roof"**. The rest of such a reply
still counts, so owners should check their receipt.

Mail that's marked `format=flowed` is read in the lines that RFC 3676 gives, so a line that ends with
a space goes on in the next. If that joins two answers, the reply is refused.

**A quotation** is a line that starts with `>`, or a block quote in HTML that isn't just an indent.
An unmarked one runs to the end of the email, in HTML too. It begins at our letter's first line, at
a forwarded header such as `--- Original Message ---`, or at an unmarked line that either:
- has an email address in angle brackets and ends in a colon, unless what comes next is marked as
  quoted, as by `>`, `|` or a block quote; or
- has a `[vote-…]` code, as a quoted subject does in any language.

This doesn't spot every quotation, and can skip an owner's own words (see limits 2 to 4).

A vote that's marked as automatic doesn't count, and gets no letter. `status` lists it under the
mail that was set aside, so that you can ask the owner.

[NOTES.md](NOTES.md) has the finer rules, to check against your bylaws.

## Known limits

**A reply can be misread,** so ask owners to check their receipts.

1. Some votes are skipped while the rest of the reply counts, such as `roof - against`,
   `Motion roof - no` and "I vote no on the roof". The same can happen to a vote that runs straight
   into our quoted letter, or is in HTML whose line breaks come only from a style.
2. An owner's own words can be taken for a quotation, and skipped with all that follows. That
   happens to any line with a code, even `roof: no [vote-…]`. It also happens to an answer that's
   written straight under `… <vote@example.com> wrote:`, above the quoted letter.
3. An old vote can count by mistake. An earlier email under just `Ann wrote:`, or under an
   introduction that's broken before its colon, is read as the owner's own words. So is text that's
   struck out by a style, or that the email also has in a plain version.
4. A good reply can be refused. The cause may be a harmless line such as `Attending: yes`, or our
   own letter, if it's quoted with no marks and starts on the same line as `wrote:`. A proxy is
   refused if a mail program curls the apostrophe in a name, or adds `<mailto:…>` to an address.

**A letter can fail to reach an owner,** so follow up with those that `status` lists.

5. An owner isn't told of a refusal once their three letters about refusals are used up, even if a
   stranger at a mistyped address used them. Nor are they told if their reply is marked as
   automatic. If such a reply also has a botched line, or a reply is a link in the inbox, you aren't
   told either.
6. A refusal goes to the address that we were already using, which may not be the one that the owner
   wrote from. If that address has just bounced, the letter can wait until after closing.
7. A bounce from an owner's last address holds their letters for an hour or more, even if an earlier
   address works, and `status` may not list them. A bounce that returns our headers in base64 is
   set aside, and the next address isn't tried.
8. If a co-owner's address starts to bounce, round after round can pick them, so that their home is
   never reminded. `status` may not list them.

**The relay can get in the way.**

9. If it refuses our sender, or reports a spent quota, only once it's given a recipient, the owners'
   addresses are blamed. After about four days you'd have to enter them again.
10. If it refuses one recipient or letter with the code 530, it's taken to be down. The other letters
    then trickle out, no query goes, and `status` doesn't name the owner.
11. If it limits connections, and stalls on queries that have them all, a reminder waits for up to
    about ten minutes. Just before closing, that can cost the reminder.

**There are a few others.**

12. **If the journal is cut short, or restored from an older copy, the later ballots are silently
    lost.** Their mail isn't read again, and results that have been shown can change.
13. Mail that's delivered after an extension has begun misses the closed motions, even if it was
    sent in time.
14. A trace and a letter can say that a cancelled reply was "counted only on" a closed motion when a
    later answer had replaced it. The count itself is right.
15. Owners who share an address can vote for each other.
16. Co-owners of many homes get a query for each home.
17. Proxies by name are slow on a very large roll. With 16,000 owners, 8,000 take 7 to 22 seconds.

## What's proved

The numbers are those of the rules in NOTES.md. The proofs take it that the journal saves each change
and gives it back, and say nothing of a call that stops the program with a panic. They cover what's
counted and which letters are due. What's printed, and the writing and sending of letters, are only
tested.

**The count (1 to 3),** given the roll and the plan as they were read:
- On each motion, each home's weight is in exactly one of yes, no, abstain, disputed and absent, and
  it's the one that its owners' votes call for.
- An owner's own ballot overrides their proxy. Without one they vote as their proxy's holder does,
  through a chain of any length. A circle of proxies casts no vote.
- A motion has its quorum exactly when that threshold is met, with no rounding. It then passes
  exactly when its approval is met and it has some weight for yes.

**Reminders and extensions ignore how people vote (4).** Take two votes in which the same replies
are accepted at the same times, but with other choices, so that other owners are queried. Whatever
becomes of those queries, both votes keep the same motions open, pick the same owners in every
round, and at any moment have the same reminders, notices, ballots and receipts due. That a stalled
query doesn't delay those letters is only tested.

**A closed motion stays as it was (12).**
- An extension begins only if it was asked for, and some open motion is short. Exactly the motions
  that have their quorum then close, on the answers that have been taken in.
- Nothing that happens afterward reopens such a motion, or changes its count.
- That this is decided at the right time, with all the earlier mail and none of the later, is only
  tested. So is sending no query about a closed motion.

**Asking for results (12, 14).**
- If `results` finds that an extension has closed a motion, that closing is in the journal, so the
  count can't change. That it prints just those motions, and the same figures each time, is only
  tested.
- `results` sends no letter, and doesn't use the network.
- It closes no motion before the closing time. All that it adds to the journal is which motions an
  extension keeps open, and the mail that it read to decide that. That it waits three seconds more
  for that mail is only tested.

**Reminders keep their limits (5).**
- Over a whole vote, no more go out than the plan and the extensions that have begun allow, in all
  or to one owner. A reminder counts from when it's tried, unless that try is known to have failed.
  One that may have arrived is never tried again. That each try is saved first, and sent just once,
  is only tested.
- A reminder is due only before closing, and only for a home that has weight and is absent on an
  open motion that's short. It's due to one of the home's owners, or to someone who holds their
  proxy and hasn't used it.
- That anyone is reminded at all, who comes first, that earlier rounds lapse in an extension, and
  that sending stops when a new answer makes it needless, are only tested.

**The latest timely answer counts (6).**
- What's counted for an owner, on each motion and for their proxy, is their accepted answer with the
  latest date. In a tie it's the one that was taken in later. Without one, they have no ballot or
  proxy. A closed motion goes by the answers as they stood when it closed.
- An answer that arrived before the closing time is kept as it is, unless it's cancelled. But it's
  refused if it's only read after the vote, or every motion that it's about, has closed.
- Each line of a newly accepted answer, on an open motion or the proxy, either stands or is found to
  be outranked, and it's found to be only if a later answer stands. That `record` says so, and
  refuses an early `--signed`, are only tested.
- No late or refused answer changes a ballot or a proxy, and closing is final.
- Mail is filed only after the step that records it has succeeded.
- To close the vote, `run` checks the clock first and reads the inbox after. That it goes by the
  right closing time, and doesn't close a vote that should be extended, is only tested.
- Finding all the mail, dating it, spotting a second delivery, reading it before an address is
  changed, and surviving a crash are only tested.

**Only an owner answers for themselves (7).**
- An email is accepted only if its subject has the owner's current code, and its one From address is
  one of theirs. Once both have been found, an undamaged reply isn't refused, except for what it
  says or for being late. Finding them, and telling a reply from a bounce or an automatic answer,
  are only tested.
- Mail that's found to be automatic, and not a bounce, is never an answer. It's set aside exactly
  when it would otherwise have been accepted.
- No answer changes another owner's ballot or proxy. No email can pass for paper, or change the
  addresses or the code that an owner has.
- The address that's picked for a letter is always one of its owner's. That the letter goes there,
  and that codes are long and appear in nobody else's mail, are only tested.
- The From line is believed. So whoever can read an owner's mail can answer for them, and so can
  whoever can write to FOLDER.

**No answer is passed over (8).**
- If a reply is accepted, each of the owner's lines that reads as an answer is recorded, nothing else
  is, and none of their other lines looks like one. Its lines on closed motions don't count.
- **Telling the owner's own lines from those that they quote is only tested,** and a mistake there
  can add a vote or lose one.
- So are how a line reads, whom a proxy names, what looks like an answer, that a well-written reply
  is accepted, and that the owner is told of a refusal or of a closed motion.

**A cancelled reply counts for nothing on open motions (10).** Cancelling refuses exactly the owner's
accepted emails from addresses that they no longer have, and leaves every other answer as it was.
What's counted on an open motion is then the latest of those that are left. After closing it changes
nothing. That `address` cancels just when it's asked to is only tested.

**A corrected address can be written to at once.** When an owner's addresses are replaced, earlier
tries and bounces no longer hold back a ballot, notice, receipt or query. That a bounce which comes
later from an old address does no harm is only tested. The limit of three letters about refusals
doesn't start afresh.

**Correcting an address erases no ballot (16).** The list that a trace is written from has the latest
try of each of the owner's ballots, and replacing anyone's addresses takes nothing from it. Its order
and wording are only tested.

## What's only tested

Besides the above: rules 9, 11, 13 and 15; reading the roll, the plan, an extension and bounces;
retries, queries, notices and receipts; the wording of letters and results; and the journal. Plain
models check the printed results of generated votes, with up to two extensions. Generated pairs of
votes check that the results so far don't depend on any choice on an open motion. Generated replies
check that a line which looks like an answer is never passed over, that other prose costs no vote,
and that neither a quotation nor the wrapping of flowed mail changes one. Simulated crashes, power
cuts and network faults check that no reply is lost and no reminder is repeated. Generated relays
check that a limit on connections holds no letter back for a later run. The scripts in test/ use
real SMTP on the loopback address, three of them with 4,000 homes. STARTTLS and logins have only
been tried by hand, and port 465 not at all.

The journal's checksums are checked at run time, whenever it's read.
