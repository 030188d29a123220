import tasks
import test_tabs { BrowserTab, css, open_tab }
import time
import server/scenarios {
  Checkpoint, TestClient, anonymous, checkpoint, kill, move_clock, set_peer, start, wait,
}
import ../share/plan { Plan, Sheet, first_plan }
import ./closing
import ./helpers/accounts { id_of, invite, joined, lead, mailed, sign_in_by_form, signed_in }
import ./helpers/ballot_calls { casting, open_ballot }
import ./helpers/journals { before_rolls, play_on_old_data }
import ./helpers/samples { by_size }
import ./main { play }
import ./people

const everyone: List<Text> = ["admin", "ann", "bo", "cy", "lena"]

// Lena opens ballot No. 1, with those five on its roll.
fn lena_opens(wanted: Plan = first_plan(), deadline: Moment? = none) -> TestClient {
  for name in ["Ann", "Bo", "Cy"] { _ = joined(name) }
  lena = lead("Lena")
  _ = open_ballot(lena, wanted, deadline)
  lena
}

// Each of these members casts that sheet of No. 1.
fn all_cast(names: [Text], sheet: Sheet = :both) {
  for name in names { signed_in(name).send(casting(1, [1, 2, 3, 4], sheet: sheet)) }
}

fn emails_to(name: Str, since: Checkpoint) -> List<Text> {
  since.outgoing_calls("MAIL {name}@example.com")
    .map(it => "{it.header("subject")}\n{it.body.replace("\r", "")}")
}

const usual_email = """
  Ballot No. 1 needs your vote
  How far should the o overshoot?

  https://app.example/ballots/1

  """

fn march(day_and_time: Str) -> Moment { time.parse("2027-03-{day_and_time}Z") else never }

test "each of those who haven't voted gets the question, a link and the deadline" with scenarios {
  play(() => {
    lena = lena_opens(deadline: march("05T17:00:00"))
    all_cast(["ann", "lena"])
    since = checkpoint()
    lena.send(Server.reminders.send(1))
    expect mailed(since) == ["admin", "bo", "cy"]
    for name in ["admin", "bo", "cy"] {
      expect emails_to(name, since)
        == ["{usual_email}\nVoting closes on 5 March 2027 at 17:00 UTC.\n"]
    }
  })
}

test "in a ballot by size, an email names the sheets that its reader still has to cast"
    with scenarios {
  play(() => {
    (lena, first) = (lena_opens(by_size()), checkpoint())
    lena.send(Server.reminders.send(1))
    expect mailed(first) == everyone
    for name in everyone {
      expect emails_to(name, first)
        == ["{usual_email}\nThe Text sheet needs your vote.\nThe Display sheet needs your vote.\n"]
    }

    all_cast(everyone, :text)
    wait(24h)
    second = checkpoint()
    signed_in("lena").send(Server.reminders.send(1))
    expect mailed(second) == everyone
    for name in everyone {
      expect emails_to(name, second) == ["{usual_email}\nThe Display sheet needs your vote.\n"]
    }
  })
}

// Di and Ed are only invited. After opening, Cy is disabled, Ed's invitation is deleted, and Fay
// joins.
fn lena_opens_and_members_change() -> TestClient {
  admin = signed_in("admin")
  for name in ["di", "ed"] { _ = invite(name) }
  lena = lena_opens()
  admin.send(Server.people.set_disabled(id_of(admin, "cy"), true))
  admin.send(Server.people.withdraw(id_of(admin, "ed"), [1]))
  _ = joined("Fay")
  lena
}

test "someone who is invited is reminded, but not if they're disabled, deleted or off the roll"
    with scenarios {
  play(() => {
    lena = lena_opens_and_members_change()
    if each(false, true) { _ = joined("Ed") }
    since = checkpoint()
    lena.send(Server.reminders.send(1))
    expect mailed(since) == ["admin", "ann", "bo", "di", "lena"]
  })
}

test "only someone who may close a ballot can send a reminder" with scenarios {
  play(() => {
    (lena, max, admin) = (lena_opens(), lead("Max"), signed_in("admin"))
    admin.send(Server.people.set_role(id_of(admin, "lena"), :member))
    since = checkpoint()
    expect anonymous().send(Server.reminders.send(1)) fails e and e.kind is :signed_out
    for other in [signed_in("ann"), max, lena] {
      expect other.send(Server.reminders.send(1)) fails e and e.kind is :forbidden
    }

    expect admin.send(Server.reminders.send(2)) fails e and e.kind is :not_found
    expect mailed(since) == []
    admin.send(Server.reminders.send(1))
    expect mailed(since) == everyone
  })
}

test "there's no reminder for a ballot that has closed, or is past its deadline" with scenarios {
  play(() => {
    (lena, since) = (lena_opens(deadline: march("01T10:00:00")), checkpoint())
    if each(false, true) { lena.send(Server.closing.close(1)) } else { move_clock(1h) }
    expect lena.send(Server.reminders.send(1)) fails e
      and e.message == "This ballot has already closed."
    expect mailed(since) == []
  })
}

test "there's no reminder for a ballot from before there were rolls" with scenarios {
  play_on_old_data(before_rolls, () => {
    since = checkpoint()
    expect signed_in(each("lena", "admin")).send(Server.reminders.send(3)) fails e
      and e.message == "This ballot has no roll, so there's nobody to remind."
    expect mailed(since) == []
  })
}

// ## How many are still to vote

fn outstanding(client: TestClient) -> List<Int>? {
  client.send(Server.reminders.progress(1))?.sheets.map(it => it.still_to_vote)
}

test "only those who may close an open ballot are told how many are still to vote" with scenarios {
  play(() => {
    (lena, admin) = (lena_opens(), signed_in("admin"))
    all_cast(["ann", "lena"])
    expect outstanding(lena) == [3] and outstanding(admin) == [3]
    expect outstanding(signed_in("ann")) is none and outstanding(lead("Max")) is none
    lena.send(Server.closing.close(1))
    expect outstanding(lena) is none
  })
}

test "each sheet has its own number, and a reminder is refused once both are zero" with scenarios {
  play(() => {
    (lena, since) = (lena_opens(by_size()), checkpoint())
    all_cast(everyone, :display)
    all_cast(["ann", "bo"], :text)
    expect outstanding(lena) == [3, 0]
    all_cast(["admin", "cy", "lena"], :text)
    expect outstanding(lena) == [0, 0]
    expect lena.send(Server.reminders.send(1)) fails e and e.message == "Nobody is left to vote."
    expect mailed(since) == []
  })
}

test "a deleted invitation isn't waited for, and disabling someone doesn't change the number"
    with scenarios {
  play(() => {
    (lena, admin) = (lena_opens_and_members_change(), signed_in("admin"))
    expect outstanding(lena) == [6]
    all_cast(["ann"])
    expect admin.send(Server.people.withdraw(id_of(admin, "ann"), [1])) fails e
      and e.code == "in_use"
    for name in ["ann", "bo"] {
      admin.send(Server.people.set_disabled(id_of(admin, name), true))
      expect outstanding(lena) == [5]
    }
  })
}

// ## Once in 24 hours

fn wait_until(day_and_time: Str) { wait(march(day_and_time) - Clock.now()) }

test "a ballot's next reminder waits 24 hours, whoever sends it, and across a restart"
    with scenarios {
  play(() => {
    lena = lena_opens()
    _ = open_ballot(lena)
    wait_until("01T09:00:20.400")
    lena.send(Server.reminders.send(1))
    wait(10s)
    kill()
    start([])
    wait_until("01T09:05:00")
    lena.send(Server.reminders.send(2))

    wait_until("02T08:59:00")
    (senders, since) = ([signed_in("lena"), signed_in("admin")], checkpoint())
    for moment in ["02T08:59:30", "02T09:00:20"] {
      wait_until(moment)
      for sender in senders {
        expect sender.send(Server.reminders.send(1)) fails e
          and e.message.ends_with("Another is allowed from 2 March 2027 at 09:00:21 UTC.")
      }
    }

    wait_until("02T09:00:21")
    expect since.outgoing_calls("MAIL").is_empty()
    senders[each(0, 1)].send(Server.reminders.send(1))
    expect mailed(since) == everyone
  })
}

test "setting the clock back doesn't allow another reminder" with scenarios {
  play(() => {
    lena = lena_opens()
    lena.send(Server.reminders.send(1))
    move_clock(-48h)
    expect lena.send(Server.reminders.send(1)) fails e
      and e.message.contains("allowed from 2 March 2027")
  })
}

test "of two who send a reminder at the same moment, one is refused" with scenarios {
  play(() => {
    (senders, since) = ([lena_opens(), signed_in("admin")], checkpoint())
    simulate(only: [], () => {
      replies = tasks.map_index(2, i => senders[i].post_call(Server.reminders.send(1)))
      expect replies.count(it => it.status() == 200) == 1
      expect replies.count(it => it.contains("Another is allowed from")) == 1
      expect mailed(since) == everyone
    })
  })
}

// ## When things fail

test "emails outlast an outage and a restart, and go only to those who then need them"
    with scenarios {
  play(() => {
    (lena, admin, since) = (lena_opens(by_size()), signed_in("admin"), checkpoint())
    set_peer("smtp", :down)
    lena.send(Server.reminders.send(1))
    all_cast(["ann", "bo"], :display)
    all_cast(["ann"], :text)
    admin.send(Server.people.set_disabled(id_of(admin, "cy"), true))
    kill()
    start([])
    set_peer("smtp", :ok)
    wait(15m)
    expect mailed(since) == ["admin", "bo", "lena"]
    expect emails_to("bo", since) == ["{usual_email}\nThe Text sheet needs your vote.\n"]
  })
}

test "an email that's held up is dropped if its ballot closes, or has a newer reminder"
    with scenarios {
  play(() => {
    (lena, since) = (lena_opens(), checkpoint())
    _ = open_ballot(lena)
    set_peer("smtp", :down)
    for number in [1, 2] { lena.send(Server.reminders.send(number)) }
    wait(25h)
    signed_in("lena").send(Server.reminders.send(1))
    signed_in("lena").send(Server.closing.close(2))
    set_peer("smtp", :ok)
    wait(1h)
    expect mailed(since) == everyone and emails_to("bo", since) == [usual_email]
  })
}

test "any question can be mailed" with scenarios {
  play(() => {
    var wanted = first_plan()
    wanted.question.title =
      each("“Ø” & <b>?", ".\r\nBcc: eve@example.com\n.\nx", "a\u{0}b\rc", "𝕎".repeat(100))
    (lena, since) = (lena_opens(wanted), checkpoint())
    lena.send(Server.reminders.send(1))
    expect mailed(since) == everyone
    expect emails_to("bo", since)[0].contains("\n\nhttps://app.example/ballots/1\n")
  })
}

// The relay may get an email twice, if it took one without the server hearing so.
test "whatever fails, a reminder reaches just those who haven't voted, under one id each"
    with scenarios {
  set_time_limit(5m)
  play(() => {
    lena = lena_opens().with_header("idempotency-key", "one-press")
    all_cast(["ann", "bo", "lena"])
    since = checkpoint()
    simulate(() => {
      _ = lena.post_call(Server.reminders.send(1))
      wait(1s)
    })

    lena.send(Server.reminders.send(1))
    wait(30m)
    expect Set.of(mailed(since)) == Set.of(["admin", "cy"])
    expect Set.of(since.outgoing_calls("MAIL").map(it => it.header("message-id"))).size == 2
  })
}

// ## Through the page

fn line_in(tab: BrowserTab) -> Text { tab.texts(css("#reminder")).join("") }

fn has_no_reminders(tab: BrowserTab) -> Bool {
  tab.count(css("#facts")) == 1 and not tab.screen().lower_ascii().contains("reminder")
}

test "the lead sees that a reminder was sent, and how many are still to vote"
    with scenarios, test_tabs {
  play(() => {
    tab = lena_opens().open_tab("/ballots/1")
    all_cast(["ann", "lena"])
    since = checkpoint()
    expect line_in(tab) == ""
    tab.click("Send a reminder")
    expect line_in(tab) == "Reminder sent now · 3 still to vote"
    expect mailed(since) == ["admin", "bo", "cy"]

    all_cast(["bo"])
    wait(2h)
    expect line_in(tab) == "Reminder sent 2 hours ago · 2 still to vote"
    expect line_in(signed_in("admin").open_tab("/ballots/1")) == line_in(tab)
    tab.click("Send a reminder")
    expect tab.has_text(css("body"), "Another is allowed from 2 March 2027 at 09:00")

    all_cast(["admin", "cy"])
    wait(15s)
    expect line_in(tab) == "Reminder sent 2 hours ago · 0 still to vote"
    expect not tab.is_visible("Send a reminder") and tab.is_visible("Close the ballot…")
  })
}

test "a ballot by size has a number for each sheet, and the button until both are cast"
    with scenarios, test_tabs {
  play(() => {
    tab = lena_opens(by_size()).open_tab("/ballots/1")
    all_cast(everyone, :text)
    all_cast(["ann", "bo"], :display)
    wait(15s)
    tab.click("Send a reminder")
    expect line_in(tab) == "Reminder sent now · Text: 0 still to vote · Display: 3 still to vote"
    all_cast(["admin", "cy", "lena"], :display)
    wait(15s)
    expect not tab.is_visible("Send a reminder")
  })
}

test "an email's link leads to the ballot, after signing in" with scenarios, test_tabs {
  play(() => {
    (lena, since) = (lena_opens(), checkpoint())
    lena.send(Server.reminders.send(1))
    expect mailed(since) == everyone
    link = copy emails_to("bo", since)[0].lines()[3]
    tab = open_tab(link.strip_prefix("https://app.example") else never)
    sign_in_by_form(tab, "bo", "a-password")
    expect tab.texts(css("h1")) == ["How far should the o overshoot?"]
  })
}

test "nobody else sees anything of reminders, and nor does the lead after closing"
    with scenarios, test_tabs {
  play(() => {
    lena = lena_opens()
    lena.send(Server.reminders.send(1))
    for other in [signed_in("ann"), lead("Max")] {
      expect has_no_reminders(other.open_tab("/ballots/1"))
    }

    lena.send(Server.closing.close(1))
    expect has_no_reminders(lena.open_tab("/ballots/1"))
  })
}

test "a ballot from before there were rolls has no button" with scenarios, test_tabs {
  play_on_old_data(before_rolls, () => {
    tab = signed_in("lena").open_tab("/ballots/3")
    expect has_no_reminders(tab) and tab.is_visible("Close the ballot…")
  })
}

test "a site that can't send email says so, and that isn't a reminder" with scenarios, test_tabs {
  play(() => {
    tab = lena_opens().open_tab("/ballots/1")
    start(["SMTP="])
    since = checkpoint()
    tab.click("Send a reminder")
    expect tab.is_visible("This site can't send email yet.") and line_in(tab) == ""

    wait(1m)
    start(["SMTP={scenarios.mail_relay_address("smtp")}"])
    expect mailed(since) == []
    tab.click("Send a reminder")
    expect mailed(since) == everyone and line_in(tab) == "Reminder sent now · 5 still to vote"
  })
}

test "a reminder whose reply is lost is sent once, and isn't refused" with scenarios, test_tabs {
  play(() => {
    (tab, since) = (lena_opens().open_tab("/ballots/1"), checkpoint())
    tab.set_network(:lost_reply(1))
    tab.click("Send a reminder")
    expect mailed(since) == everyone and line_in(tab) == "Reminder sent now · 5 still to vote"
    expect not tab.screen().contains("Another is allowed")
  })
}
