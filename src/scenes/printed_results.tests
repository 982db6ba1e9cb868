// The whole text of the results, for saved votes.
import server/scenarios { run_command }
import /src/journals
import ./helpers/commands { succeed }
import ./helpers/votes { with_dated_journal }

test "an extension that has closed no motion gives no results" with scenarios {
  lines = each(journals.none_closed, journals.not_yet_extended)
  with_dated_journal(lines, () => {
    ran = run_command("results v")
    expect ran.exit_code == 1 and ran.stdout == "" and ran.stderr.contains("no results until")
  })
}

test "the results so far give a closed motion, and leave the status as it was" with scenarios {
  with_dated_journal(journals.one_closed, () => {
    expect succeed("results v") == """
      Elm vote: results so far, total weight 9
      Still to come: roof, closing at 2040-03-15T17:00:00-04:00.

      Motion  Outcome  Taking part  Needed  Yes  No  Abstain  Disputed  Absent
      budget  PASSED             5       3    5   0        0         0       4

      budget - Adopt the budget.
        Voting on it closed at 2027-01-09T12:38:57Z.
        To pass it needed 3 yes, of the 5 cast yes or no.

      1 Elm (weight 2)
        budget: YES
          Ann Lee (ann): yes, by proxy ann > cy
          Bo Lee (bo): no vote
        Ann Lee (ann): no ballot emailed, 0 reminders
          proxy: cy [dated 2027-01-09T12:38:54Z, arrived 2027-01-09T12:38:54Z, on paper]
        Bo Lee (bo): no ballot emailed, 0 reminders

      2 Elm (weight 3)
        budget: YES
          Cy Park (cy): yes, by own ballot
        Cy Park (cy): no ballot emailed, 0 reminders
          budget: yes [dated 2027-01-09T12:38:54Z, arrived 2027-01-09T12:38:54Z, on paper]

      3 Elm (weight 4)
        budget: ABSENT
          Di Ross (di): no vote
        Di Ross (di): no ballot emailed, 0 reminders
          budget: no (too late); proxy: cy [dated 2027-01-09T12:38:57Z, arrived 2027-01-09T12:38:57Z, on paper]

      """
    expect succeed("status v") == """
      Elm vote: closes at 2040-03-15T17:00:00-04:00

      Motion  Taking part  Needed
      budget       5 of 9       3  closed at 2027-01-09T12:38:57Z
      roof         0 of 9       6  short by 6

      Reminders sent: 0 of 0

      """
  })
}

test "the results so far give each closed motion its own time" with scenarios {
  with_dated_journal(journals.extended_twice, () => {
    expect succeed("results v") == """
      Elm vote: results so far, total weight 9
      Still to come: roof, closing at 2040-03-15T17:00:00-04:00.

      Motion  Outcome  Taking part  Needed  Yes  No  Abstain  Disputed  Absent
      budget  FAILED             5       3    0   0        3         2       4
      pool    FAILED             7       5    3   4        0         0       2

      budget - Adopt the budget.
        Voting on it closed at 2027-01-09T12:38:57Z.
        To pass it needed 1 yes, of the 0 cast yes or no.
      pool - Close the pool.
        Voting on it closed at 2027-01-09T12:39:04Z.
        To pass it needed 4 yes, of the 7 cast yes or no.

      1 Elm (weight 2)
        budget: DISPUTED
          Ann Lee (ann): yes, by own ballot
          Bo Lee (bo): no, by own ballot
        pool: ABSENT
          Ann Lee (ann): no vote
          Bo Lee (bo): no vote
        Ann Lee (ann): no ballot emailed, 0 reminders
          budget: yes [dated 2027-01-09T12:38:54Z, arrived 2027-01-09T12:38:54Z, on paper]
        Bo Lee (bo): no ballot emailed, 0 reminders
          budget: no [dated 2027-01-09T12:38:54Z, arrived 2027-01-09T12:38:54Z, on paper]

      2 Elm (weight 3)
        budget: ABSTAIN
          Cy Park (cy): abstain, by own ballot
        pool: YES
          Cy Park (cy): yes, by own ballot
        Cy Park (cy): no ballot emailed, 0 reminders
          budget: abstain [dated 2027-01-09T12:38:54Z, arrived 2027-01-09T12:38:54Z, on paper]
          pool: yes [dated 2027-01-09T12:38:57Z, arrived 2027-01-09T12:38:57Z, on paper]

      3 Elm (weight 4)
        budget: ABSENT
          Di Ross (di): no vote
        pool: NO
          Di Ross (di): no, by own ballot
        Di Ross (di): no ballot emailed, 0 reminders
          pool: no [dated 2027-01-09T12:38:54Z, arrived 2027-01-09T12:38:54Z, on paper]

      """
  })
}

test "the results so far don't wait for a run" with scenarios {
  with_dated_journal(journals.undecided, () => {
    expect succeed("results v") == """
      Elm vote: results so far, total weight 9
      Still to come: roof, pool, closing at 2040-03-15T17:00:00-04:00.

      Motion  Outcome  Taking part  Needed  Yes  No  Abstain  Disputed  Absent
      budget  FAILED             4       3    0   4        0         0       5

      budget - Adopt the budget.
        Voting on it closed at 2027-01-09T12:38:57Z.
        To pass it needed 3 yes, of the 4 cast yes or no.

      1 Elm (weight 2)
        budget: ABSENT
          Ann Lee (ann): no vote
          Bo Lee (bo): no vote
        Ann Lee (ann): no ballot emailed, 0 reminders
        Bo Lee (bo): no ballot emailed, 0 reminders

      2 Elm (weight 3)
        budget: ABSENT
          Cy Park (cy): no vote
        Cy Park (cy): no ballot emailed, 0 reminders

      3 Elm (weight 4)
        budget: NO
          Di Ross (di): no, by own ballot
        Di Ross (di): no ballot emailed, 0 reminders
          budget: yes [dated 2027-01-09T12:38:54Z, arrived 2027-01-09T12:38:54Z, on paper]
          budget: no [dated 2027-01-09T12:38:54Z, arrived 2027-01-09T12:38:54Z, on paper]

      """
  })
}

test "a motion is still to come after its time, until a run closes the vote" with scenarios {
  with_dated_journal(journals.past_last_closing, () => {
    expect succeed("results v") == """
      Elm vote: results so far, total weight 9
      Still to come: roof, closing at 2027-01-09T12:39:04Z.

      Motion  Outcome  Taking part  Needed  Yes  No  Abstain  Disputed  Absent
      budget  PASSED             3       3    3   0        0         0       6

      budget - Adopt the budget.
        Voting on it closed at 2027-01-09T12:38:57Z.
        To pass it needed 2 yes, of the 3 cast yes or no.

      1 Elm (weight 2)
        budget: ABSENT
          Ann Lee (ann): no vote
          Bo Lee (bo): no vote
        Ann Lee (ann): no ballot emailed, 0 reminders
          proxy: di [dated 2027-01-09T12:38:57Z, arrived 2027-01-09T12:38:57Z, on paper]
        Bo Lee (bo): no ballot emailed, 0 reminders

      2 Elm (weight 3)
        budget: YES
          Cy Park (cy): yes, by own ballot
        Cy Park (cy): no ballot emailed, 0 reminders
          budget: yes [dated 2027-01-09T12:38:54Z, arrived 2027-01-09T12:38:54Z, on paper]

      3 Elm (weight 4)
        budget: ABSENT
          Di Ross (di): no vote
        Di Ross (di): no ballot emailed, 0 reminders

      """
  })
}

test "the final results of an extended vote show every answer" with scenarios {
  with_dated_journal(journals.closed_by_run, () => {
    expect succeed("results v") == """
      Elm vote: closed at 2027-01-09T12:39:04Z, total weight 9

      Motion  Outcome  Taking part  Needed  Yes  No  Abstain  Disputed  Absent
      budget  PASSED             3       3    3   0        0         0       6
      roof    PASSED             7       6    4   3        0         0       2

      budget - Adopt the budget.
        Voting on it closed at 2027-01-09T12:38:57Z.
        To pass it needed 2 yes, of the 3 cast yes or no.
      roof - Replace the roof.
        Voting on it closed at 2027-01-09T12:39:04Z.
        To pass it needed 4 yes, of the 7 cast yes or no.

      1 Elm (weight 2)
        budget: ABSENT
          Ann Lee (ann): no vote
          Bo Lee (bo): no vote
        roof: ABSENT
          Ann Lee (ann): no vote
          Bo Lee (bo): no vote
        Ann Lee (ann): no ballot emailed, 0 reminders
        Bo Lee (bo): no ballot emailed, 0 reminders

      2 Elm (weight 3)
        budget: YES
          Cy Park (cy): yes, by own ballot
        roof: NO
          Cy Park (cy): no, by own ballot
        Cy Park (cy): no ballot emailed, 0 reminders
          budget: yes [dated 2027-01-09T12:38:54Z, arrived 2027-01-09T12:38:54Z, on paper]
          roof: no [dated 2027-01-09T12:39:00Z, arrived 2027-01-09T12:39:00Z, on paper]

      3 Elm (weight 4)
        budget: ABSENT
          Di Ross (di): no vote
        roof: YES
          Di Ross (di): yes, by own ballot
        Di Ross (di): no ballot emailed, 0 reminders
          budget: no (too late); roof: yes [dated 2027-01-09T12:38:57Z, arrived 2027-01-09T12:38:57Z, on paper]

      """
  })
}

test "a trace keeps an owner's earlier ballots after their address changes" with scenarios {
  with_dated_journal(journals.readdressed, () => {
    expect succeed("results v") == """
      Elm vote: results so far, total weight 10
      Still to come: roof, closing at 2040-03-15T17:00:00-04:00.

      Motion  Outcome  Taking part  Needed  Yes  No  Abstain  Disputed  Absent
      budget  PASSED             3       3    3   0        0         0       7

      budget - Adopt the budget.
        Voting on it closed at 2027-01-06T17:00:00-05:00.
        To pass it needed 2 yes, of the 3 cast yes or no.

      1 Elm (weight 2)
        budget: ABSENT
          Ann Lee (ann): no vote
        Ann Lee (ann): ballot bounced from ann@typo.example.com, then ballot sent to ann@example.com, 0 reminders

      2 Elm (weight 3)
        budget: YES
          Cy Park (cy): yes, by own ballot
        Cy Park (cy): ballot sent to cy@example.com, 0 reminders
          budget: yes [dated 2027-01-05T11:00:00-05:00, arrived 2027-01-05T11:00:00-05:00, filed/fcd7eedd44017324be4e.eml]

      3 Elm (weight 4)
        budget: ABSENT
          Di Ross (di): no vote
        Di Ross (di): ballot bounced from di@gone.example.com, then ballot sent to di@example.com (after budget closed), 0 reminders

      4 Elm (weight 1)
        budget: ABSENT
          Ed Wu (ed): no vote
        Ed Wu (ed): no ballot emailed, 0 reminders

      """
  })
}

test "the results so far seal just the saved refusals that may show a choice" with scenarios {
  with_dated_journal(journals.refusals_so_far, () => {
    expect succeed("results v") == """
      Elm vote: results so far, total weight 9
      Still to come: roof, closing at 2040-03-01T22:00:00Z.

      Motion  Outcome  Taking part  Needed  Yes  No  Abstain  Disputed  Absent
      budget  PASSED             3       3    3   0        0         0       6

      budget - Adopt the budget.
        Voting on it closed at 2027-01-06T22:00:00Z.
        To pass it needed 2 yes, of the 3 cast yes or no.

      1 Elm (weight 2)
        budget: ABSENT
          Ann Lee (ann): no vote
        Ann Lee (ann): no ballot emailed, 0 reminders
          not counted, because "budget: maybe" isn't just yes, no, abstain or withdraw [dated 2027-01-05T10:00:00Z, arrived 2027-01-05T10:00:00Z, filed/4a44dc15364204a80fe8.eml]
          not counted, because of a line that's sealed until the vote closes [dated 2027-01-05T11:00:00Z, arrived 2027-01-05T11:00:00Z, filed/4fc82b26aecb47d2868c.eml]
          not counted, because it says both "budget: no" and "budget: yes" [dated 2027-01-05T12:00:00Z, arrived 2027-01-05T12:00:00Z, filed/6b51d431df5d7f141cbe.eml]

      2 Elm (weight 3)
        budget: YES
          Cy Park (cy): yes, by own ballot
        Cy Park (cy): no ballot emailed, 0 reminders
          budget: yes; roof: (sealed), counted only on budget, because the secretary cancelled it [dated 2027-01-05T13:00:00Z, arrived 2027-01-05T13:00:00Z, filed/3fdba35f04dc8c462986.eml]

      3 Elm (weight 4)
        budget: ABSENT
          Di Ross (di): no vote
        Di Ross (di): no ballot emailed, 0 reminders
          not counted, because it came from "eve@example.com", which isn't on the roll for this owner [dated 2027-01-05T14:00:00Z, arrived 2027-01-05T14:00:00Z, filed/8527a891e224136950ff.eml]
          not counted, because it has no line such as "budget: abstain" [dated 2027-01-05T15:00:00Z, arrived 2027-01-05T15:00:00Z, filed/e629fa6598d732768f7c.eml]
          not counted, because of a line that's sealed until the vote closes [dated 2027-01-05T16:00:00Z, arrived 2027-01-05T16:00:00Z, filed/b17ef6d19c7a5b1ee83b.eml]

      """
  })
}

test "the final results give every saved refusal in full" with scenarios {
  with_dated_journal(journals.refusals_at_close, () => {
    expect succeed("results v") == """
      Elm vote: closed at 2027-01-08T22:00:00Z, total weight 9

      Motion  Outcome    Taking part  Needed  Yes  No  Abstain  Disputed  Absent
      budget  PASSED               3       3    3   0        0         0       6
      roof    NO QUORUM            0       6    0   0        0         0       9

      budget - Adopt the budget.
        Voting on it closed at 2027-01-06T22:00:00Z.
        To pass it needed 2 yes, of the 3 cast yes or no.
      roof - Replace the roof.
        Voting on it closed at 2027-01-08T22:00:00Z.

      1 Elm (weight 2)
        budget: ABSENT
          Ann Lee (ann): no vote
        roof: ABSENT
          Ann Lee (ann): no vote
        Ann Lee (ann): no ballot emailed, 0 reminders
          not counted, because "budget: maybe" isn't just yes, no, abstain or withdraw [dated 2027-01-05T10:00:00Z, arrived 2027-01-05T10:00:00Z, filed/4a44dc15364204a80fe8.eml]
          not counted, because it says both "roof: no" and "roof: yes" [dated 2027-01-05T11:00:00Z, arrived 2027-01-05T11:00:00Z, filed/4fc82b26aecb47d2868c.eml]
          not counted, because it says both "budget: no" and "budget: yes" [dated 2027-01-05T12:00:00Z, arrived 2027-01-05T12:00:00Z, filed/6b51d431df5d7f141cbe.eml]

      2 Elm (weight 3)
        budget: YES
          Cy Park (cy): yes, by own ballot
        roof: ABSENT
          Cy Park (cy): no vote
        Cy Park (cy): no ballot emailed, 0 reminders
          budget: yes; roof: yes, counted only on budget, because the secretary cancelled it [dated 2027-01-05T13:00:00Z, arrived 2027-01-05T13:00:00Z, filed/3fdba35f04dc8c462986.eml]

      3 Elm (weight 4)
        budget: ABSENT
          Di Ross (di): no vote
        roof: ABSENT
          Di Ross (di): no vote
        Di Ross (di): no ballot emailed, 0 reminders
          not counted, because it came from "eve@example.com", which isn't on the roll for this owner [dated 2027-01-05T14:00:00Z, arrived 2027-01-05T14:00:00Z, filed/8527a891e224136950ff.eml]
          not counted, because it has no line such as "budget: abstain" [dated 2027-01-05T15:00:00Z, arrived 2027-01-05T15:00:00Z, filed/e629fa6598d732768f7c.eml]
          not counted, because "roof - no" looks like an answer, but isn't written as one [dated 2027-01-05T16:00:00Z, arrived 2027-01-05T16:00:00Z, filed/b17ef6d19c7a5b1ee83b.eml]

      """
  })
}

test "the final results trace a dispute, and each kind of proxy" with scenarios {
  with_dated_journal(journals.proxies_and_dispute, () => {
    expect succeed("results v") == """
      Elm vote: closed at 2027-01-06T22:00:00Z, total weight 16

      Motion  Outcome  Taking part  Needed  Yes  No  Abstain  Disputed  Absent
      roof    PASSED            14      13    8   4        0         2       2

      roof - Replace the roof.
        To pass it needed 8 yes, of the 12 cast yes or no.
        Its quorum rests on homes whose owners disagreed.

      1 Elm (weight 2)
        roof: DISPUTED
          Ann Lee (ann): yes, by own ballot
          Bo Lee (bo): no, by own ballot
        Ann Lee (ann): no ballot emailed, 0 reminders
          roof: yes [dated 2027-01-05T10:00:00Z, arrived 2027-01-05T10:00:00Z, on paper]
        Bo Lee (bo): no ballot emailed, 0 reminders
          roof: no [dated 2027-01-05T11:00:00Z, arrived 2027-01-05T11:00:00Z, on paper]

      2 Elm (weight 3)
        roof: YES
          Cy Park (cy): yes, by proxy cy > di > ed
        Cy Park (cy): no ballot emailed, 0 reminders
          proxy: di [dated 2027-01-05T12:00:00Z, arrived 2027-01-05T12:00:00Z, on paper]

      3 Elm (weight 4)
        roof: YES
          Di Ross (di): yes, by proxy di > ed
        Di Ross (di): no ballot emailed, 0 reminders
          proxy: ed [dated 2027-01-05T13:00:00Z, arrived 2027-01-05T13:00:00Z, on paper]

      4 Elm (weight 1)
        roof: YES
          Ed Wu (ed): yes, by own ballot, overriding a proxy to flo
        Ed Wu (ed): no ballot emailed, 0 reminders
          roof: yes [dated 2027-01-05T14:00:00Z, arrived 2027-01-05T14:00:00Z, on paper]
          proxy: flo [dated 2027-01-05T15:00:00Z, arrived 2027-01-05T15:00:00Z, on paper]

      5 Elm (weight 4)
        roof: NO
          Flo Day (flo): no, by own ballot
        Flo Day (flo): no ballot emailed, 0 reminders
          roof: no [dated 2027-01-05T16:00:00Z, arrived 2027-01-05T16:00:00Z, on paper]

      6 Elm (weight 1)
        roof: ABSENT
          Gus Hart (gus): no vote, as proxy gus > hal > gus runs in a circle
        Gus Hart (gus): no ballot emailed, 0 reminders
          proxy: hal [dated 2027-01-05T17:00:00Z, arrived 2027-01-05T17:00:00Z, on paper]

      7 Elm (weight 1)
        roof: ABSENT
          Hal Moss (hal): no vote, as proxy hal > gus > hal runs in a circle
        Hal Moss (hal): no ballot emailed, 0 reminders
          proxy: gus [dated 2027-01-05T18:00:00Z, arrived 2027-01-05T18:00:00Z, on paper]

      """
  })
}
