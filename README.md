# quorum

This program runs a homeowners' written vote by email, for the association's secretary. It sends the
ballots, retries addresses that bounce, and takes in votes and proxies. It queries co-owners who
disagree, and spends a limited number of reminders on the motions that are short of their quorum.
Voting on those can be extended. At closing it writes the results, with a trace that shows how each
home was counted.

## Try it

This example takes a vote from opening to results, for the five homes in
[example/roll.csv](example/roll.csv). Run `stet build`, and then paste it all at once, since the vote
closes after 15 seconds. It needs GNU `date`, as on Linux.

```sh
cat > tmp/plan.json <<END
{"title": "Elm vote", "from": "vote@example.com",
 "closes": "$(date -u -d '15 seconds' +%FT%TZ)",
 "motions": [{"id": "roof", "text": "Replace the roof.", "quorum": "3/5"}]}
END
tmp/main open tmp/vote --plan tmp/plan.json --roll example/roll.csv

# Send the ballots, and have Ed reply to his.
SMTP=log tmp/main run tmp/vote --once 2> tmp/letters.txt
subject=$(grep -o 'ballot for Ed Wu .*]' tmp/letters.txt)
printf 'From: ed@example.com\nSubject: %s\n\nroof: yes\n' "$subject" > tmp/vote/inbox/new/1

# Enter two papers, run the vote to its close, and show the last home's trace.
tmp/main record tmp/vote flo 'proxy: ed'
tmp/main record tmp/vote di 'roof: no'
SMTP=log tmp/main run tmp/vote 2>> tmp/letters.txt
tmp/main results tmp/vote | tail -n 6
```

It prints this, with your own times:

```text
Opened Elm vote, for 5 homes.
Elm vote: closes at 2027-01-09T14:52:11Z

Motion  Taking part  Needed
roof        0 of 20      12  short by 12

Reminders sent: 0 of 0

Owners that email isn't reaching:
  Flo Gray (flo): has no address, and needs paper
Recorded for Flo Gray.
Recorded for Di Ross.
Elm vote: closed at 2027-01-09T14:52:11Z, total weight 20

Motion  Outcome  Taking part  Needed  Yes  No  Abstain  Disputed  Absent
roof    PASSED            15      12   11   4        0         0       5

roof - Replace the roof.
  To pass it needed 8 yes, of the 15 cast yes or no.

5 Elm (weight 6)
  roof: YES
    Flo Gray (flo): yes, by proxy flo > ed
  Flo Gray (flo): no ballot emailed, 0 reminders
    proxy: ed [dated 2027-01-09T14:51:56Z, arrived 2027-01-09T14:51:56Z, on paper]
```

`SMTP=log` prints the letters and marks them as sent, so use it only on a trial folder. To try again,
remove tmp/vote.

## Running a vote

Write a roll and a plan, and `open` the vote in a new folder. Connect it to your mail, as described
below, and leave `run` going until the vote closes. Meanwhile, `record` any paper ballots, and look
at `status` for owners who need your help.

| Command | What it does |
|-|-|
| `open FOLDER --plan FILE --roll FILE` | Starts a vote. The motions, homes and weights are fixed from here on. |
| `run FOLDER` | Sends and reads mail until closing, then writes FOLDER/results.txt. It can be stopped and started again. With `--once`, as from cron, it does what's due and stops, and keeps working while it waits on a query. |
| `record FOLDER OWNER LINES...` | Enters a paper ballot or proxy, before closing. Add `--signed TIME` if the owner may have emailed since. |
| `address FOLDER OWNER [EMAILS...]` | Replaces an owner's addresses. They get a new ballot, and their latest receipt and any open query again. The old ballot stops working, but replies that have already arrived still count, unless you add `--cancel`. |
| `extend FOLDER --plan FILE` | Keeps voting open on the motions that are short at the closing time. Ask before that time. |
| `status FOLDER` | Shows participation and what needs the secretary, but not which way anyone voted. |
| `results FOLDER` | Prints the results and traces, once `run` has closed the last motion. Before that, it prints those of any motions that an extension has left closed. |

The other commands work while `run` is running. The exit code is 1 for a refusal, 2 for a bad
option, setting or file access, and 3 if `run --once` couldn't use the relay.

### The roll and the plan

**The roll** ([example](example/roll.csv)) has a row for each owner of each home. An owner may have
several addresses, in the order to try them, or none.

**The plan** ([example](example/plan.json)) gives each motion a `quorum`, out of all the weight, and
optionally an `approval`, out of the weight cast yes or no. Write `50%`, `2/3`, `more than 50%` or a
plain weight. `reminders` limits them in all and for each owner, and lists when they go out.

### Mail

**Outgoing mail** goes to the relay at `SMTP=HOST:PORT`, with TLS unless it's on this machine. If it
needs a login, set `SMTP_LOGIN=user:password@HOST`. If you move the program, keep the TLS helper
that's built beside it.

If the relay limits connections, fewer are used, and every letter that's due still goes in that run
(but see limit 11).

A relay that turns every connection away is taken to be down. So is one that refuses or defers at
MAIL FROM, as for a spent quota. That counts against no address or limit, the letters stay due, and
`run --once` exits with 3. A later refusal may be anyone's fault, so it counts against the owner's
address, as a bounce or a deferral (but see [limits](#known-limits) 9 and 10).

**Incoming mail** for the plan's `from` address has to be delivered to the Maildir FOLDER/inbox, by
your mail server or a fetcher running as the same user. A reply arrives when its file is written
there, so keep delivery going up to the deadline. Mail that has been read moves to FOLDER/filed.

### How owners answer

An owner replies to any letter, from an address on the roll, and gets a receipt:

    budget: yes
    roof: abstain
    proxy: Ed Wu

`budget: withdraw` takes a ballot back, and `proxy: none` ends a proxy.

If a line only looks like an answer, such as `roof - no` or `proxy Ann Lee`, nothing in the reply
counts. Earlier answers stand, the owner's letter quotes the line, and `status` lists them (but see
limits 1, 5 and 6). If a newer answer comes before that letter goes, its receipt tells of the
refusal too. A line looks like an answer if, ignoring case and any bullet, list number or marks in
front of it, either:
- it begins with a motion's id, and later has yes, no, abstain or withdraw, each as a whole word; or
- it begins with the whole word proxy.

Quoted lines and other prose are skipped, **even "I vote no on the roof"**. The rest of such a reply
still counts, so owners should check their receipt.

Mail that's marked `format=flowed` is read in the lines that RFC 3676 gives, so a line that ends with
a space goes on in the next. If that joins two answers, the reply is refused.

**A quotation** is a line that starts with `>`, or a block quote in HTML that isn't just an indent.
An unmarked one runs to the end of the email, in HTML too. It begins at our letter's first line, at
a forwarded header such as `--- Original Message ---`, or at an unmarked line that either:
- has an email address in angle brackets and ends in a colon, unless what comes next is marked as
  quoted, as by `>`, `|` or a block quote; or
- has a `[vote-…]` code, as a quoted subject does in any language.

This doesn't spot every quotation, and can skip an owner's own words (see limits 2 to 4).

A vote that's marked as automatic doesn't count, and gets no letter. `status` lists it under the
mail that was set aside, so that you can ask the owner.

### The secretary's changes

**A paper's `--signed`** is refused if it's in the future, or from before the second in which the vote
opened. If a later answer outranks some of the paper's lines, `record` ends by naming them, as in
`A later answer stands on: budget, proxy.` Mail that's still in the inbox isn't looked at for that.

**If a ballot went to the wrong person,** correct the address with `address --cancel`. That cancels
each of the owner's accepted emails from an address that isn't in the new list, including mail
that's still in the inbox, and addresses that were removed earlier. Whatever they replaced stands
again. Paper is never cancelled. Cancelling is final, is refused after closing, and leaves closed
motions as they were. Without the option, `address` says how many replies it would have cancelled,
if any.

**If a motion may fall short,** give `extend` a file ([example](example/extension.json)) with a later
`closes` and optionally `reminders`, written as in a plan. Until the extension begins, owners aren't
told, and another `extend` replaces it. Once it has begun, you can extend again.
- At the closing time, the motions that have their quorum close for good. The others stay open until
  the new time, even if they reach it sooner. If none is short, the vote closes as usual.
- The extension doesn't wait for `run`, but the notice to each owner does.
- Ballots, proxies and codes carry over. Later answers affect only open motions. A line on a closed
  motion is passed over, and the receipt says so. An answer with only such lines is refused.
- `results` gives the closed motions at once, without waiting for `run`, and their figures won't
  change (but see limit 12). The traces list each owner's answers, but a choice on a motion that's
  still to come reads `roof: (sealed)`. A refused line that might give one away is sealed too.
- Its reminders are added to the vote's limits, and only its own rounds are used.
- Once you've asked, versions of the program from before `extend` can't read the journal.

### The results

**A trace** lists each of an owner's ballots that was tried: their first, and one for each `address`.
Each is worded by its latest try, and names any motions that had closed by then, as in `ballot bounced
from di@old.example, then ballot sent to di@new.example (after budget closed)`.

**Take care of FOLDER/journal,** which is the whole record of the vote (see limit 12).

[NOTES.md](NOTES.md) has the finer rules, to check against your bylaws.

## Known limits

**A reply can be misread,** so ask owners to check their receipts.

1. Some votes are skipped while the rest of the reply counts, such as `roof - against`,
   `Motion roof - no` and "I vote no on the roof". The same can happen to a vote that runs straight
   into our quoted letter, or is in HTML whose line breaks come only from a style.
2. An owner's own words can be taken for a quotation, and skipped with all that follows. That
   happens to any line with a code, even `roof: no [vote-…]`. It also happens to an answer that's
   written straight under `… <vote@example.com> wrote:`, above the quoted letter.
3. An old vote can count by mistake. An earlier email under just `Ann wrote:`, or under an
   introduction that's broken before its colon, is read as the owner's own words. So is text that's
   struck out by a style, or that the email also has in a plain version.
4. A good reply can be refused. The cause may be a harmless line such as `Attending: yes`, or our
   own letter, if it's quoted with no marks and starts on the same line as `wrote:`. A proxy is
   refused if a mail program curls the apostrophe in a name, or adds `<mailto:…>` to an address.

**A letter can fail to reach an owner,** so follow up with those that `status` lists.

5. An owner isn't told of a refusal once their three letters about refusals are used up, even if a
   stranger at a mistyped address used them. Nor are they told if their reply is marked as
   automatic. If such a reply also has a botched line, or a reply is a link in the inbox, you aren't
   told either.
6. A refusal goes to the address that we were already using, which may not be the one that the owner
   wrote from. If that address has just bounced, the letter can wait until after closing.
7. A bounce from an owner's last address holds their letters for an hour or more, even if an earlier
   address works, and `status` may not list them. A bounce that returns our headers in base64 is
   set aside, and the next address isn't tried.
8. If a co-owner's address starts to bounce, round after round can pick them, so that their home is
   never reminded. `status` may not list them.

**The relay can get in the way.**

9. If it refuses our sender, or reports a spent quota, only once it's given a recipient, the owners'
   addresses are blamed. After about four days you'd have to enter them again.
10. If it refuses one recipient or letter with the code 530, it's taken to be down. The other letters
    then trickle out, no query goes, and `status` doesn't name the owner.
11. If it limits connections, and stalls on queries that have them all, a reminder waits for up to
    about ten minutes. Just before closing, that can cost the reminder.

**There are a few others.**

12. **If the journal is cut short, or restored from an older copy, the later ballots are silently
    lost.** Their mail isn't read again, and results that have been shown can change.
13. Mail that only reaches the inbox once an extension has been decided misses the closed motions,
    even if it was sent in time and its file is dated then.
14. A trace and a letter can say that a cancelled reply was "counted only on" a closed motion when a
    later answer had replaced it. The count itself is right.
15. Whoever can read an owner's mail can answer for them, since the From line is believed. So owners
    who share an address can vote for each other. Whoever can write to FOLDER can answer for anyone.
16. Co-owners of many homes get a query for each home.
17. Proxies by name are slow on a very large roll. With 16,000 owners, 8,000 take 7 to 22 seconds.

## What's proved

The compiler proves the statements below for every vote. They're about what's counted and which
letters are due, given the roll, the plan and the mail as they were read. They assume that the
journal gives back what was saved, and say nothing of a command that a bug stops partway. The numbers
are those of the rules in [NOTES.md](NOTES.md).

- **The count is right (1 to 3).** Each home's weight counts once on each motion, as its owners'
  votes call for. An owner's own ballot overrides their proxy, a chain of proxies is followed to its
  end, and a circle casts no vote. Quorums and approvals are applied with no rounding.
- **Choices make no difference to who is chased (4).** Which motions stay open, and which reminders
  and notices are due, never depend on which way anyone voted in the replies that were accepted.
- **Reminders keep their limits (5),** not counting tries that are known to have failed. One is due
  only before closing, to someone whose answer could add an absent home to a motion that's short.
- **The latest answer counts (6, 10),** of those that were accepted before the motion closed. No late
  or refused answer changes a ballot or a proxy. Cancelling refuses just the owner's accepted emails
  from removed addresses.
- **An email is accepted only with its owner's current code, and from one of their addresses (7).**
  No answer changes another owner's ballot or proxy.
- **No answer is passed over in a reply that's accepted (8).** Outside the quotations that were found,
  each line that reads as an answer is recorded, and nothing else is. No other line there looks like
  an answer, unless it's taken for part of our own letter.
- **A closed motion stays as it was (12, 14).** An extension closes just the motions that have their
  quorum, and nothing later reopens them or changes their count. `results` sends no letter, and
  closes no motion before its time.
- **Correcting an address drops no ballot (16)** from the list that a trace is written from.

## What's only tested

- **Reading** is only tested. That covers the roll and the plan, finding and dating mail, and telling
  a reply from a bounce or an automatic answer. It also covers what a line means, and telling an
  owner's words from a quotation (9), where a mistake can add a vote or lose one.
- **Sending** is only tested. That covers the letters' wording and addresses, retries, receipts and
  queries, who is reminded first or at all, and coping with a relay that stalls, refuses us or limits
  connections (4, 11, 15).
- **What's printed** is only tested, including the results, the traces and the sealing (13).
- **Timing and saving** are only tested. That covers closing or extending at the right moment with
  all the earlier mail, surviving a crash or a power cut, and running commands at the same time.

The tests compare generated votes with plain models, and simulate crashes and network faults. Scripts
use real SMTP on this machine, with up to 4,000 homes. STARTTLS and logins have only been tried by
hand, and port 465 not at all. The journal's checksums are checked whenever it's read.
