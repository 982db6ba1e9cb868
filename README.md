# quorum

Runs a homeowners' written vote by email, to its close. It sends ballots, retries bounced addresses,
takes in votes and proxies, queries co-owners who disagree, and spends a limited number of reminders
on the motions that are still short. At closing it writes the results, with a trace for every home.

## Try it

    stet build
    tmp/main open tmp/vote --plan example/plan.json --roll example/roll.csv
    SMTP=log tmp/main run tmp/vote --once
    tmp/main record tmp/vote flo 'budget: no' 'proxy: ed'
    tmp/main record tmp/vote ed 'roof: yes'
    tmp/main status tmp/vote

`SMTP=log` prints the letters and marks them as sent, so use it only on a trial folder.

## Running a vote

| Command | What it does |
|-|-|
| `open FOLDER --plan FILE --roll FILE` | Starts a vote. The motions, homes and weights are fixed from here on. |
| `run FOLDER` | Sends and reads mail until closing, then writes FOLDER/results.txt. It can be stopped and started again. With `--once`, as from cron, it does what's due and stops. |
| `record FOLDER OWNER LINES...` | Enters a paper ballot or proxy, before closing. Add `--signed TIME` if the owner may have emailed since. |
| `address FOLDER OWNER [EMAILS...]` | Replaces an owner's addresses. They get a new ballot, and the old one stops working. |
| `status FOLDER` | Shows participation and what needs the secretary, but not which way anyone voted. |
| `results FOLDER` | Prints the results and traces, once `run` has closed the vote. |

The other commands work while `run` is running. The exit code is 1 for a refusal, 2 for a bad
option, setting or file access, and 3 if `run --once` couldn't use the relay.

**The roll** ([example](example/roll.csv)) has a row for each owner of each home. An owner may have
several addresses, in the order to try them, or none.

**The plan** ([example](example/plan.json)) gives each motion a `quorum`, out of all the weight, and
optionally an `approval`, out of the weight cast yes or no. Write `50%`, `2/3`, `more than 50%` or a
plain weight. `reminders` limits them in all and for each owner, and lists when they go out.

**Outgoing mail** goes to the relay at `SMTP=HOST:PORT`, with TLS unless it's on this machine. If it
needs a login, set `SMTP_LOGIN=user:password@HOST`. If you move the program, keep the TLS helper
that's built beside it.

**Incoming mail** for the plan's `from` address has to be delivered to the Maildir FOLDER/inbox, by
your mail server or a fetcher running as the same user. A reply arrives when its file is written
there, so keep delivery going up to the deadline. Mail that has been read moves to FOLDER/filed.

**An owner** replies to any letter, from an address on the roll, and gets a receipt:

    budget: yes
    roof: abstain
    proxy: Ed Wu

`budget: withdraw` takes a ballot back, and `proxy: none` ends a proxy.

If a line only looks like an answer, such as `roof - no` or `proxy Ann Lee`, nothing in the reply
counts. Earlier answers stand, the owner's letter quotes the line, and `status` lists them. A line
looks like an answer if, ignoring case and any bullet, list number or marks in front of it, either:
- it begins with a motion's id, and later has yes, no, abstain or withdraw, each as a whole word; or
- it begins with the whole word proxy.

Quoted lines and other prose are skipped, **even "I vote no on the roof"**. The rest of such a reply
still counts, so owners should check their receipt.

[NOTES.md](NOTES.md) has the finer rules, and the questions to check against your bylaws.

## What's proved

Given the roll, and the ballots and proxies that stand:
- On each motion, each home's weight is in exactly one of yes, no, abstain, disputed and absent, and
  it's the one that its owners' votes call for.
- An owner's own ballot overrides their proxy. Without one they vote as their proxy's holder does,
  through a chain of any length. A circle of proxies casts no vote.
- A motion has its quorum, and passes, exactly when its thresholds are met, with no rounding.

And as the vote goes on:
- Putting in a ballot or proxy replaces that owner's earlier one, unless that has a later date, and
  changes nothing else. No ballot or proxy changes by an answer that arrived at or after the closing
  time, or once the vote has been closed.
- Two votes in which the same people have voted, with the same proxies and the same history of
  deliveries and rounds, pick the same owners for reminders, whatever the ballots say.
- A round picks no more owners than the reminders that are left, and nobody who's at their own
  limit. A reminder that may have arrived is never due again. Counting the reminders so far, and
  judging whose answer could help, are only tested.

## What's only tested

Reading the roll, the plan, replies and bounces; checking who a reply is from; retries, queries and
receipts; the wording of letters and results; and the journal. Generated replies check that a line
which looks like an answer is never passed over, and that other prose costs no vote. Simulated
crashes, power cuts and network faults check that no reply is lost and no reminder is repeated. The
scripts in test/ use real SMTP on the loopback address, one of them with 4,000 homes. TLS and logins
haven't been tried.
