// What a reply says, with its prose and its quotations.
import server/scenarios { OutgoingCall, write_file }
import /src/journals
import ./helpers/commands { new_ballot, run_once, succeed, turnout }
import ./helpers/emails { deliver, email_from, last_letter, letters_to, reply }
import ./helpers/votes {
  cy_was_refused, mistyped_status, with_dated_journal, with_mistyped_address, with_vote,
}

test "replies are counted, and each owner is told where they stand" with scenarios {
  with_vote(() => {
    run_once()
    reply("di@x.test", "budget: no\nproxy: Ed Wu")
    reply("ed@x.test", "roof: yes")
    reply("ann@x.test", "roof: maybe")
    run_once()
    expect turnout() == ["4", "9"]
    expect last_letter("di@x.test").contains("budget - you voted no")
    expect last_letter("di@x.test").contains("roof - Ed Wu has voted for you by proxy")
    expect letters_to("ann@x.test", "NOT counted").size == 1
  })
}

// Cy votes yes on the roof, and then replies with "budget: yes" and `rest`. Returns what Cy is
// told.
fn second_reply(rest: Str) -> OutgoingCall {
  run_once()
  reply("cy@old.test", "roof: yes")
  run_once()
  reply("cy@old.test", "budget: yes\n{rest}")
  run_once()
  last_letter("cy@old.test")
}

test "a line that only looks like an answer refuses the reply, and is quoted" with scenarios {
  with_vote(() => {
    line = each(
      "roof - no",
      "roof = no",
      "*roof: no*",
      "2. Roof - No",
      "Roof no, too expensive",
      "proxy Ann Lee",
    )
    letter = second_reply(line)
    expect letter.header("subject").contains("reply NOT counted")
    expect letter.body.contains("because \"{line}\"")
    expect letter.body.contains("budget - you haven't voted\n  roof - you voted yes\n")
    expect not letter.body.contains("You've given your proxy")
    expect turnout() == ["0", "3"]
    expect succeed("status v").contains("Owners whose last reply wasn't counted:\n  Cy Park (cy)")
  })
}

test "other prose and quoted lines are skipped" with scenarios {
  with_vote(() => {
    prose = "Roof repairs can wait.\nRoofers said no.\nBudget notes are attached.\n> roof - yes"
    (rest, on_roof) = each(("roof: no\n{prose}", "no"), ("I vote no on the roof", "yes"))
    letter = second_reply(rest)
    expect letter.header("subject").contains("receipt")
    expect letter.body.contains("budget - you voted yes\n  roof - you voted {on_roof}\n")
    expect not succeed("status v").contains("wasn't counted")
  })
}

table Resident | full_name: Str | code: Str {
  ann          | "Ann Lee"      | "744cb9a9fb3d5583744e"
  cy           | "Cy Park"      | "31ace4ad1831aae866cd"
  di           | "Di Ross"      | "f502e82c25bba5a06cf6"
  ed           | "Ed Wu"        | "a162caffcb6897220f4d"
  flo          | "Flo Day"      | "bc2a4d3db12d4be19a33"
}

fn Resident.subject(self) -> Text { "Elm vote: ballot for {@full_name} [vote-{@code}]" }

fn Resident.write(self, body: Str, media_type: Str? = none) {
  address = "{@name}@example.com"
  header = media_type.map(each => "Content-Type: {each}\n") else ""
  deliver(email_from(address, @subject(), body, "Message-ID: <{address}>\n{header}"))
}

// Takes in the residents' mail, and checks the whole status.
fn expect_elm_status(roof: Int) {
  expect succeed("address v gus gus@example.com") == new_ballot.replace("Cy Park", "Gus Hart")
  expect succeed("status v") == """
    Elm vote: closes at 2040-03-01T17:00:00-05:00

    Motion  Taking part  Needed
    budget     31 of 63      32  short by 1
    roof       {roof} of 63      32  short by {32 - roof}

    Reminders sent: 0 of 0

    """
}

test "an earlier email that's quoted with no marks doesn't undo a changed vote" with scenarios {
  with_dated_journal(journals.changed_votes, () => {
    Resident.ann.write("""
      budget: yes

      On Tuesday, January 5, 2027, Ann Lee <ann@example.com> wrote:

      roof: yes

      On Monday, Elm vote wrote:

      == Please write your answer above this line ==
      """)
    Resident.cy.write("""
      budget: yes

      De: Cy Park
      Enviado: martes, 5 de enero de 2027
      Para: vote@example.com
      Asunto: Re: {Resident.cy.subject()}

      roof: yes
      """)
    Resident.di.write(
      `<div>budget: yes</div><div class="yahoo_quoted"><div>Le mardi 5 janvier 2027, Di Ross `
        + "&lt;di@example.com&gt; a &eacute;crit :</div><div>roof: yes</div></div>",
      "text/html",
    )
    Resident.ed.write("""
      On Monday, January 4, 2027, Elm vote <vote@example.com> wrote:

      > Subject: {Resident.ed.subject()}
      > == Please write your answer above this line ==
      > budget: yes, no or abstain

      budget: no
      roof: no
      """)
    Resident.flo.write("""
      You can reach me at flo@example.com. Here are my votes:
      budget: yes
      roof: abstain

      Flo Day <flo@example.com>
      """)
    expect_elm_status(roof: 25)
  })
}

test "a sentence that's wrapped in flowed mail is prose" with scenarios {
  with_dated_journal(journals.changed_votes[..1], () => {
    flowed = "text/plain; format=flowed"
    Resident.ann.write(
      "budget: yes\n\nI have not decided the other one, though my neighbour wants me to vote \nroof yes.",
      flowed,
    )
    Resident.cy.write(
      "budget: yes\n\nI will leave the other motion for now. I have not been told what the new \n"
        + "roof will cost, and no one has shown us a quote.",
      flowed,
    )
    Resident.di.write("budget: yes \nroof: no")
    Resident.ed.write("budget: yes\nro \nof: no", "{flowed}; delsp=yes")
    Resident.flo.write(
      "> == Please write your answer above this line == \nbudget: yes\nroof: no \n> roof: yes, no or abstain",
      flowed,
    )
    expect_elm_status(roof: 28)
  })
}

test "a vote that's marked as automatic is set aside, and gets no letter" with scenarios {
  with_mistyped_address(() => {
    write_file(
      "v/inbox/new/2",
      """
        From: cy@typo.example.com
        Subject: Re: Elm vote: ballot for Cy Park [vote-8b7a9c1ec1e24bdd9e02]
        Message-ID: <2@example.com>

        proxy: ann

        """,
    )
    write_file(
      "v/inbox/new/3",
      """
        From: ann@example.com
        Subject: Re: Elm vote: ballot for Ann Lee [vote-d02066154e5f40ed05d0]
        Message-ID: <3@example.com>
        Auto-Submitted: auto-generated

        roof: yes

        """,
    )
    write_file(
      "v/inbox/new/4",
      """
        From: ann@example.com
        Subject: Re: Elm vote: ballot for Ann Lee [vote-d02066154e5f40ed05d0]
        Message-ID: <4@example.com>
        Auto-Submitted: auto-replied

        I am away until Monday.

        """,
    )
    expect succeed("address v cy cy@example.com --cancel") == "{new_ballot}Replies cancelled: 2.\n"
    set_aside =
      "Mail that was set aside:\n  filed/50823db1d268e79682f3.eml: it's marked as automatic\n"
    expect succeed("status v") == mistyped_status(
      "0 of 5       3  short by 3",
      "{cy_was_refused}6ec9b57588147adfec43.eml\n\n{set_aside}",
    )

    run_once()
    expect letters_to("ann@example.com", "").is_empty()
  })
}

test "one inbox can have every kind of quotation, a bounce and mail with no code" with scenarios {
  with_dated_journal(journals.one_ballot_out, () => {
    deliver("""
      From: ann@example.com
      Subject: Re: Elm vote: ballot for Ann Lee [vote-49915e0d7d4b402e3017]
      Message-ID: <ann@example.com>

      budget: yes
      roof: yes

      On Monday, Elm vote <vote@example.com> wrote:
      | == Please write your answer above this line ==
      |   budget: yes, no or abstain
      |   roof: yes, no or abstain
      |   proxy: their full name, id or email address

      """)
    deliver("""
      From: bo@example.com
      Subject: Re: Elm vote: ballot for Bo Lee [vote-3d099d0f13df9d0bb442]
      Message-ID: <bo@example.com>

      roof: no

      -----Original Message-----
      budget: no

      """)
    deliver("""
      From: cy@example.com
      Subject: Re: Elm vote: ballot for Cy Park [vote-3d30f595070e858a9573]
      Message-ID: <cy@example.com>

      budget: yes
      | roof: no

      """)
    deliver("""
      From: di@example.com
      Subject: Re: Elm vote: ballot for Di Ross [vote-225ed6562f6887b1074b]
      Message-ID: <di@example.com>

      proxy: Ed Wu

      == Please write your answer above this line ==
        budget: yes, no or abstain
        roof: yes, no or abstain
        proxy: their full name, id or email address

      """)
    deliver("""
      From: ed@example.com
      Subject: Re: Elm vote: ballot for Ed Wu [vote-9c1623f0d38e28e9594f]
      Message-ID: <ed@example.com>
      Content-Type: text/html

      <blockquote style="border:none">proxy: di</blockquote><blockquote type="cite">budget: yes</blockquote>

      """)
    deliver("""
      From: flo@example.com
      Subject: Re: Elm vote: ballot for Flo Day [vote-31a036196f9075d6a59f]
      Message-ID: <flo@example.com>

      On Monday, Elm vote <vote@example.com> wrote:
      Elm> == Please write your answer above this line ==
      Elm> Subject: Elm vote: ballot for Flo Day [vote-31a036196f9075d6a59f]
      Elm>   budget: yes, no or abstain
      Elm>   roof: yes, no or abstain
      Elm>   proxy: their full name, id or email address

      roof: abstain

      """)
    deliver("""
      From: MAILER-DAEMON@example.com
      Subject: Undeliverable
      Message-ID: <bounce@example.com>
      Content-Type: multipart/report; report-type=delivery-status; boundary=b

      --b
      Content-Type: message/delivery-status

      Reporting-MTA: dns; example.com

      Action: failed
      Diagnostic-Code: smtp; 550 no such user
      --b
      Content-Type: text/rfc822-headers

      Message-ID: <quorum-letter-c7ce66d0fb14e3c2d4d9@example.com>
      --b--

      """)
    deliver("""
      From: gus@example.com
      Subject: My vote
      Message-ID: <uncoded@example.com>

      roof: yes

      """)
    expect succeed("address v gus")
      == "Gus Hart will vote on paper. Earlier letters can no longer be answered.\n"
    expect succeed("status v") == """
      Elm vote: closes at 2040-03-01T22:00:00Z

      Motion  Taking part  Needed
      budget     1 of 127      64  short by 63
      roof      17 of 127      64  short by 47

      Reminders sent: 0 of 0

      Homes whose owners disagree:
        1 Elm, on roof

      Owners whose proxies lead into a circle:
        Di Ross (di)
        Ed Wu (ed)

      Owners that email isn't reaching:
        Gus Hart (gus): has no address, and needs paper
        Hal Moss (hal): the last try was to hal@example.com: smtp; 550 no such user

      Owners whose last reply wasn't counted:
        Cy Park (cy): filed/6d8808441ccf22aa9f76.eml

      Mail that was set aside:
        filed/b5d57cc3387a80e416c5.eml: its subject has no owner's code

      """
  })
}
