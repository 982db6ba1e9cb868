// The whole text of the results, for saved votes.
import server/scenarios { run_command }
import /src/journals
import ./helpers/commands { succeed }
import ./helpers/votes { with_dated_journal }

test "an extension that has closed no motion gives no results" with scenarios {
  lines = each(journals.none_closed, journals.not_yet_extended)
  with_dated_journal(lines, () => {
    ran = run_command("results v")
    expect ran.exit_code == 1 and ran.stdout == "" and ran.stderr.contains("no results until")
  })
}

test "the results so far give a closed motion, and leave the status as it was" with scenarios {
  with_dated_journal(journals.one_closed, () => {
    expect succeed("results v") == """
      Elm vote: results so far, total weight 9
      Still to come: roof, closing at 2040-03-15T17:00:00-04:00.

      Motion  Outcome  Taking part  Needed  Yes  No  Abstain  Disputed  Absent
      budget  PASSED             5       3    5   0        0         0       4

      budget - Adopt the budget.
        Voting on it closed at 2027-01-09T12:38:57Z.
        To pass it needed 3 yes, of the 5 cast yes or no.

      1 Elm (weight 2)
        budget: YES
          Ann Lee (ann): yes, by proxy ann > cy
          Bo Lee (bo): no vote
        Ann Lee (ann): no ballot emailed, 0 reminders
          proxy: cy [dated 2027-01-09T12:38:54Z, arrived 2027-01-09T12:38:54Z, on paper]
        Bo Lee (bo): no ballot emailed, 0 reminders

      2 Elm (weight 3)
        budget: YES
          Cy Park (cy): yes, by own ballot
        Cy Park (cy): no ballot emailed, 0 reminders
          budget: yes [dated 2027-01-09T12:38:54Z, arrived 2027-01-09T12:38:54Z, on paper]

      3 Elm (weight 4)
        budget: ABSENT
          Di Ross (di): no vote
        Di Ross (di): no ballot emailed, 0 reminders
          budget: no (too late); proxy: cy [dated 2027-01-09T12:38:57Z, arrived 2027-01-09T12:38:57Z, on paper]

      """
    expect succeed("status v") == """
      Elm vote: closes at 2040-03-15T17:00:00-04:00

      Motion  Taking part  Needed
      budget       5 of 9       3  closed at 2027-01-09T12:38:57Z
      roof         0 of 9       6  short by 6

      Reminders sent: 0 of 0

      """
  })
}

test "the results so far give each closed motion its own time" with scenarios {
  with_dated_journal(journals.extended_twice, () => {
    expect succeed("results v") == """
      Elm vote: results so far, total weight 9
      Still to come: roof, closing at 2040-03-15T17:00:00-04:00.

      Motion  Outcome  Taking part  Needed  Yes  No  Abstain  Disputed  Absent
      budget  FAILED             5       3    0   0        3         2       4
      pool    FAILED             7       5    3   4        0         0       2

      budget - Adopt the budget.
        Voting on it closed at 2027-01-09T12:38:57Z.
        To pass it needed 1 yes, of the 0 cast yes or no.
      pool - Close the pool.
        Voting on it closed at 2027-01-09T12:39:04Z.
        To pass it needed 4 yes, of the 7 cast yes or no.

      1 Elm (weight 2)
        budget: DISPUTED
          Ann Lee (ann): yes, by own ballot
          Bo Lee (bo): no, by own ballot
        pool: ABSENT
          Ann Lee (ann): no vote
          Bo Lee (bo): no vote
        Ann Lee (ann): no ballot emailed, 0 reminders
          budget: yes [dated 2027-01-09T12:38:54Z, arrived 2027-01-09T12:38:54Z, on paper]
        Bo Lee (bo): no ballot emailed, 0 reminders
          budget: no [dated 2027-01-09T12:38:54Z, arrived 2027-01-09T12:38:54Z, on paper]

      2 Elm (weight 3)
        budget: ABSTAIN
          Cy Park (cy): abstain, by own ballot
        pool: YES
          Cy Park (cy): yes, by own ballot
        Cy Park (cy): no ballot emailed, 0 reminders
          budget: abstain [dated 2027-01-09T12:38:54Z, arrived 2027-01-09T12:38:54Z, on paper]
          pool: yes [dated 2027-01-09T12:38:57Z, arrived 2027-01-09T12:38:57Z, on paper]

      3 Elm (weight 4)
        budget: ABSENT
          Di Ross (di): no vote
        pool: NO
          Di Ross (di): no, by own ballot
        Di Ross (di): no ballot emailed, 0 reminders
          pool: no [dated 2027-01-09T12:38:54Z, arrived 2027-01-09T12:38:54Z, on paper]

      """
  })
}

test "the results so far don't wait for a run" with scenarios {
  with_dated_journal(journals.undecided, () => {
    expect succeed("results v") == """
      Elm vote: results so far, total weight 9
      Still to come: roof, pool, closing at 2040-03-15T17:00:00-04:00.

      Motion  Outcome  Taking part  Needed  Yes  No  Abstain  Disputed  Absent
      budget  FAILED             4       3    0   4        0         0       5

      budget - Adopt the budget.
        Voting on it closed at 2027-01-09T12:38:57Z.
        To pass it needed 3 yes, of the 4 cast yes or no.

      1 Elm (weight 2)
        budget: ABSENT
          Ann Lee (ann): no vote
          Bo Lee (bo): no vote
        Ann Lee (ann): no ballot emailed, 0 reminders
        Bo Lee (bo): no ballot emailed, 0 reminders

      2 Elm (weight 3)
        budget: ABSENT
          Cy Park (cy): no vote
        Cy Park (cy): no ballot emailed, 0 reminders

      3 Elm (weight 4)
        budget: NO
          Di Ross (di): no, by own ballot
        Di Ross (di): no ballot emailed, 0 reminders
          budget: yes [dated 2027-01-09T12:38:54Z, arrived 2027-01-09T12:38:54Z, on paper]
          budget: no [dated 2027-01-09T12:38:54Z, arrived 2027-01-09T12:38:54Z, on paper]

      """
  })
}

test "a motion is still to come after its time, until a run closes the vote" with scenarios {
  with_dated_journal(journals.past_last_closing, () => {
    expect succeed("results v") == """
      Elm vote: results so far, total weight 9
      Still to come: roof, closing at 2027-01-09T12:39:04Z.

      Motion  Outcome  Taking part  Needed  Yes  No  Abstain  Disputed  Absent
      budget  PASSED             3       3    3   0        0         0       6

      budget - Adopt the budget.
        Voting on it closed at 2027-01-09T12:38:57Z.
        To pass it needed 2 yes, of the 3 cast yes or no.

      1 Elm (weight 2)
        budget: ABSENT
          Ann Lee (ann): no vote
          Bo Lee (bo): no vote
        Ann Lee (ann): no ballot emailed, 0 reminders
          proxy: di [dated 2027-01-09T12:38:57Z, arrived 2027-01-09T12:38:57Z, on paper]
        Bo Lee (bo): no ballot emailed, 0 reminders

      2 Elm (weight 3)
        budget: YES
          Cy Park (cy): yes, by own ballot
        Cy Park (cy): no ballot emailed, 0 reminders
          budget: yes [dated 2027-01-09T12:38:54Z, arrived 2027-01-09T12:38:54Z, on paper]

      3 Elm (weight 4)
        budget: ABSENT
          Di Ross (di): no vote
        Di Ross (di): no ballot emailed, 0 reminders

      """
  })
}

test "the final results of an extended vote show every answer" with scenarios {
  with_dated_journal(journals.closed_by_run, () => {
    expect succeed("results v") == """
      Elm vote: closed at 2027-01-09T12:39:04Z, total weight 9

      Motion  Outcome  Taking part  Needed  Yes  No  Abstain  Disputed  Absent
      budget  PASSED             3       3    3   0        0         0       6
      roof    PASSED             7       6    4   3        0         0       2

      budget - Adopt the budget.
        Voting on it closed at 2027-01-09T12:38:57Z.
        To pass it needed 2 yes, of the 3 cast yes or no.
      roof - Replace the roof.
        Voting on it closed at 2027-01-09T12:39:04Z.
        To pass it needed 4 yes, of the 7 cast yes or no.

      1 Elm (weight 2)
        budget: ABSENT
          Ann Lee (ann): no vote
          Bo Lee (bo): no vote
        roof: ABSENT
          Ann Lee (ann): no vote
          Bo Lee (bo): no vote
        Ann Lee (ann): no ballot emailed, 0 reminders
        Bo Lee (bo): no ballot emailed, 0 reminders

      2 Elm (weight 3)
        budget: YES
          Cy Park (cy): yes, by own ballot
        roof: NO
          Cy Park (cy): no, by own ballot
        Cy Park (cy): no ballot emailed, 0 reminders
          budget: yes [dated 2027-01-09T12:38:54Z, arrived 2027-01-09T12:38:54Z, on paper]
          roof: no [dated 2027-01-09T12:39:00Z, arrived 2027-01-09T12:39:00Z, on paper]

      3 Elm (weight 4)
        budget: ABSENT
          Di Ross (di): no vote
        roof: YES
          Di Ross (di): yes, by own ballot
        Di Ross (di): no ballot emailed, 0 reminders
          budget: no (too late); roof: yes [dated 2027-01-09T12:38:57Z, arrived 2027-01-09T12:38:57Z, on paper]

      """
  })
}

test "a trace keeps an owner's earlier ballots after their address changes" with scenarios {
  with_dated_journal(journals.readdressed, () => {
    expect succeed("results v") == """
      Elm vote: results so far, total weight 10
      Still to come: roof, closing at 2040-03-15T17:00:00-04:00.

      Motion  Outcome  Taking part  Needed  Yes  No  Abstain  Disputed  Absent
      budget  PASSED             3       3    3   0        0         0       7

      budget - Adopt the budget.
        Voting on it closed at 2027-01-06T17:00:00-05:00.
        To pass it needed 2 yes, of the 3 cast yes or no.

      1 Elm (weight 2)
        budget: ABSENT
          Ann Lee (ann): no vote
        Ann Lee (ann): ballot bounced from ann@typo.example.com, then ballot sent to ann@example.com, 0 reminders

      2 Elm (weight 3)
        budget: YES
          Cy Park (cy): yes, by own ballot
        Cy Park (cy): ballot sent to cy@example.com, 0 reminders
          budget: yes [dated 2027-01-05T11:00:00-05:00, arrived 2027-01-05T11:00:00-05:00, filed/fcd7eedd44017324be4e.eml]

      3 Elm (weight 4)
        budget: ABSENT
          Di Ross (di): no vote
        Di Ross (di): ballot bounced from di@gone.example.com, then ballot sent to di@example.com (after budget closed), 0 reminders

      4 Elm (weight 1)
        budget: ABSENT
          Ed Wu (ed): no vote
        Ed Wu (ed): no ballot emailed, 0 reminders

      """
  })
}
