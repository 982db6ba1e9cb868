# Notes

A numbered limit is one of README.md's [known limits](README.md#known-limits), where the program falls
short of a rule.

## Rules that must always hold
1. My home's weight counts at most once on each motion, however many of us own it.
2. My own ballot overrides my proxy, whichever came first.
3. A circle of proxies casts no vote.
4. Which motions stay open, and who is notified or reminded, never depend on which way anyone votes,
   even if the relay stalls (but see limit 11).
5. Reminders stay within their limits, and go only where an answer would help a motion that's short.
6. On each motion, my latest answer that arrived before it closed is the one that counts, even if
   the program crashed, unless the secretary cancels it (but see limits 1 to 4, and 13).
7. Only I can answer for me, apart from the secretary entering my paper ballot, and any owner who
   shares my address.
8. If a line of my reply looks like an answer, either it's counted, or none of my reply is and I'm
   told, within the limits on letters about refusals, below. Only a well-formed line on a closed
   motion is passed over while the rest counts, and I'm told of that too (but see limits 1, 2, 5
   and 6).
9. Nothing in a quotation, as README.md defines one, changes my vote. The letter that I quote and my
   other prose never cost me my vote, apart from a line that reads as a botched answer, such as
   `Roof leaks` or `Attending: yes` (but see limit 4).
10. A cancelled reply counts for nothing on the motions that were still open, and cancelling touches
    no other answer.
11. The relay's refusal of our sender never uses up my addresses or my reminders (but see limit 9).
12. Once a motion has closed, nothing changes its count or reopens it. Once `results` has shown its
    outcome and figures, all later results show the same, including the final ones (but see
    limit 12).
13. While a motion is open, neither the status nor the results show which way anyone voted on it.
    The results so far list each of my answers, but seal my choice on a motion that's still to come,
    and any refused line that might give it away. The final results show them all.
14. Asking for results never sends a letter, or closes a motion before its time.
15. A relay's limit on connections never loses a letter or repeats a reminder.
16. Correcting my address never erases an earlier ballot from my trace.

## Other rules

**The count**
- One co-owner can answer for the home, unless another says something different. A co-owner's vote
  by proxy has the same standing as another co-owner's own ballot.
- A home whose co-owners still disagree at closing takes part, once, and its weight goes to neither
  side. The results point out a quorum that rests on such homes.
- A motion that has its quorum is carried by more yes than no by weight, unless it names another
  `approval`. An abstention takes part, and is on neither side.
- A motion with no yes at all fails. A home may have a weight of 0, and is then never chased.

**Answers**
- An owner's answer applies to all of their homes. A proxy covers every motion on which they have no
  ballot, and its holder has to be another owner. An address names whoever has it now.
- Each motion, and the proxy, is changed separately. "Latest" goes by the email's Date, or a paper's
  `--signed`. A Date from before the opening or after the arrival is replaced by the arrival. In a
  tie, the one that's taken in later stands.
- `record` names an outranked line even if the later answer says the same, but never one on a closed
  motion.
- A reply is also refused if two lines conflict, or for a line such as `bugdet: yes`, `roof: maybe`
  or `roof maybe`. The letter quotes the first line at fault, up to 80 bytes of it.
- In judging what looks like an answer, a word is a run of letters and digits, so `roof-no` and
  `no-brainer` both have the word no. A list number is like `2`, `12`, `101.`, `b)`, `1a.`, `iv.` or
  `[x]`, but not the year in "2027 budget". If a motion's id is `2`, then "2. No" begins with it.
- Besides `>` and a block quote, a mark is `|`, or a sign that's put before our letter's first line,
  such as `»` or `Elm>`. A line with one of these begins no quotation, and isn't one: `| roof: no`
  refuses the reply. But from our letter's first line on, those with its mark aren't refused just for
  looking like answers.
- A code that begins a quotation is any 20 hexadecimal digits in `[vote-…]`, whoever's it is, so
  `[vote-2027]` isn't one. A colon may be full-width, as in Chinese.
- A forwarded header is a line such as `--- Original Message ---` or `--- Forwarded message ---`, or
  a From line that's followed by two of Sent, Date, To, Cc and Subject. Any other From line is
  prose.
- In flowed mail, our letter's first line is never joined to another, or rule 9 wouldn't hold.
- Mail that has only HTML is read in lines as it's shown (but see limit 1). A table's row is one
  line, with a space between its cells. Text that's struck out by a tag is skipped, but text that's
  struck out or hidden by a style is read.
- A reply needs its owner's code in its subject, and nobody else is sent that code. Mail with no
  known code is set aside for the secretary.
- Mail that's marked as automatic is set aside only if it would have been accepted. Otherwise it's
  filed and ignored, even if it's a vote that's late, or has only lines on closed motions.
- Letters, the status and the traces treat a cancelled reply like one that was refused for its
  address. Putting the address back doesn't bring the reply back.
- A message that's delivered twice counts once, if it has a Message-ID.
- The vote is closed three seconds after its last closing time, or at the next `run`. Late mail
  that's waiting then is refused with a letter. After that the inbox isn't read.
- A link in the inbox is ignored.

**Extensions**
- The new time has to be after the current closing time, and each round strictly between the two.
  A closing time is shown in the offset that it was written in, and any other time in the plan's.
- Which motions stay open goes by the mail that arrived before the closing time, read or not. It's
  settled by the first `run`, `record`, `address` or `extend` after that time, which waits until
  three seconds past it. `results` settles it too, but only if that closes a motion while others
  stay open. Otherwise it works out the same and saves nothing, as `status` and a refused command do.
- The mail that's read for that stays in the inbox until the next `run` or `address`, though the
  status may already name it under filed/.
- No letter goes out between the closing time and that decision.
- The reason for refusing an answer that has only lines on closed motions is "it arrived after
  closing".
- A receipt names the closed motions that were passed over in its answer, or in earlier ones whose
  receipts it overtook. It shows where the owner stands on every motion, and when each closed one
  closed. Other letters speak only of open motions.
- A notice shows the owner their own ballots and proxy, and not the turnout. One that hasn't gone
  out by the end of its extension is dropped. If one bounces, the status lists its owner only once
  every address has kept bouncing.
- A corrected address gets the notice again, with its new ballot, so its owner can have two.
- A reply that's cancelled after a motion closed still counts on that motion. Its trace and its
  letter say so (but see limit 14), and the status lists it like any other cancelled reply.
- `Replies cancelled` counts a reply that's only about closed motions, though no count changes.
- A query leaves out the closed motions, and is dropped if it has no other. A motion's closing isn't
  a change in what a home's owners disagree on.
- As an extension begins, any earlier reminders that haven't gone lapse, and its own rounds share
  all that's left.

**Results so far**
- The other motions are "still to come" until `run` closes the vote or a later extension leaves them
  closed, even if their time has passed. Their choices stay sealed for as long.
- A trace lists the answers that have been taken in. Like the status, it leaves out mail that has
  come in the extension and is still unread, which can't change a closed motion.
- A choice is sealed even in a cancelled reply. Proxies and withdrawals are shown.
- A refusal that quotes the owner is sealed, unless each quoted line is just a closed motion's id, or
  proxy, and one word, as in `budget: maybe` or `budget - no`. Other reasons are shown.

**Letters**
- A bounce is a standard report of failure, or other mail from a mailer-daemon or a postmaster who
  isn't an owner, unless its subject speaks of a delay or a warning.
- A bounce moves to the owner's next address at once. When all have bounced, they're all tried again
  after 1, 12 and 72 hours, and then it's left to the secretary (but see limit 7). A reply makes its
  address the one to use (but see limit 6).
- Once an owner's addresses are replaced, earlier tries and bounces hold back none of their letters,
  though a reminder is never repeated.
- A query's bounce moves only queries on, or it could change who is reminded. Queries do skip the
  addresses that other letters have bounced from.
- Receipts go out first, then ballots, notices, reminders and queries. Queries have connections of
  their own, so a letter that falls due later doesn't wait for them. Up to eight of each kind are
  open at once. They do share any limit that the relay sets on connections or on letters (see
  limit 11). So no query starts while other letters are being sent, unless those have taken two
  seconds and the relay has never turned a connection away.
- A connection is turned away if it's refused or dropped before the login, or before MAIL FROM if
  there's none. That counts against no address or limit, and its letter goes next. The relay is down
  once it has turned them all away for two seconds with none of ours open, or at once if it can't be
  reached and hasn't just been taking them.
- While `run --once` waits on a query, it reads the inbox, sends what falls due, and closes the vote
  if it's time.
- So that an automatic responder can't start a loop, an owner gets three letters about refusals, and
  three more about replies that were refused for their address or an old code, or were cancelled.
  An accepted answer renews both. It's letters that are counted, each by the latest reply in it, and
  not those that bounced or were never sent. So three refusals that share a letter use up one. The
  status still lists the owner. A corrected address doesn't renew them (see limit 5).
- A receipt or refusal also gives the time and reason of earlier refusals that no letter has given,
  or of the latest three. That includes those that came after the letters had run out, and replies
  that were cancelled after their receipt went to the old address.
- A letter that the relay puts off is retried after 5 minutes, and then at doubling intervals. The
  sixth deferral counts as a bounce. A relay that hangs up or falls silent, from MAIL FROM until the
  letter has been written, has put it off. That counts against the address, since some relays hold
  their reply while they look up the recipient.
- After a crash or a lost confirmation, a ballot, notice, receipt or query may be sent twice. A
  reminder may be lost instead, and still counts against the limits.
- All of a home's owners are queried whenever the set of motions that they disagree on changes,
  unless it's now empty. Nobody is told which way another owner voted.

**Reminders**
- Each round may use an equal share of the reminders that are left. Missed rounds are merged into
  the latest. A reminder that bounced or was never sent isn't counted.
- They go to the owners of absent homes, and to whoever is at the silent end of those owners'
  proxies. Those who could add the most of the missing weight come first, then those reminded least,
  then the roll's order. An owner is skipped if the round already chases all that they could help
  with (but see limit 8). A reminder that's no longer needed isn't sent.
- Nobody is reminded in a round unless their ballot went out before its time.

**The journal**
- A broken last record is taken for a crash's unfinished write. It's ignored, and dropped with a
  warning at the next write. Any earlier damage stops every command, unless it also wipes out the
  start of every later record, when it looks like one long unfinished write.
