import tasks
import time
import server/scenarios {
  Checkpoint, TestClient, anonymous, checkpoint, kill, move_clock, set_peer, start, wait,
}
import ../share/plan { Plan, Sheet, first_plan }
import ./closing
import ./helpers/accounts { id_of, joined, lead, signed_in }
import ./helpers/ballot_calls { casting, open_ballot }
import ./helpers/journals { before_rolls, play_on_old_data }
import ./helpers/samples { by_size }
import ./main { play }
import ./people

pub const everyone: List<Text> = ["admin", "ann", "bo", "cy", "lena"]

// Lena opens ballot No. 1, with those five on its roll.
pub fn lena_opens(wanted: Plan = first_plan(), deadline: Moment? = none) -> TestClient {
  for name in ["Ann", "Bo", "Cy"] { _ = joined(name) }
  lena = lead("Lena")
  _ = open_ballot(lena, wanted, deadline)
  lena
}

pub fn vote(names: [Text], sheet: Sheet = :both) {
  for name in names { signed_in(name).send(casting(1, [1, 2, 3, 4], sheet: sheet)) }
}

pub fn reminding(number: Int = 1) -> calls.ExportCall<()> { Server.reminders.send(number) }

// Who has had an email, once for each. It first lets them all go out.
pub fn mailed(since: Checkpoint) -> List<Text> {
  wait(10s)
  since.outgoing_calls("MAIL").map(it => Text(it.header("to").cut('@').0.replace("<", ""))).sorted()
}

pub fn emails_to(name: Str, since: Checkpoint) -> List<Text> {
  since.outgoing_calls("MAIL {name}@example.com")
    .map(it => "{it.header("subject")}\n{it.body.replace("\r", "")}")
}

pub const usual_email = """
  Ballot No. 1 needs your vote
  How far should the o overshoot?

  https://app.example/ballots/1

  """

pub fn march(day_and_time: Str) -> Moment { time.parse("2027-03-{day_and_time}Z") else never }

test "each of those who haven't voted gets the question, a link and the deadline" with scenarios {
  play(() => {
    lena = lena_opens(deadline: march("05T17:00:00"))
    vote(["ann", "lena"])
    since = checkpoint()
    lena.send(reminding())
    expect mailed(since) == ["admin", "bo", "cy"]
    for name in ["admin", "bo", "cy"] {
      expect emails_to(name, since)
        == ["{usual_email}\nVoting closes on 5 March 2027 at 17:00 UTC.\n"]
    }
  })
}

test "in a ballot by size, an email names the sheets that its reader still has to cast"
    with scenarios {
  play(() => {
    (lena, first) = (lena_opens(by_size()), checkpoint())
    lena.send(reminding())
    expect mailed(first) == everyone
    for name in everyone {
      expect emails_to(name, first)
        == ["{usual_email}\nThe Text sheet needs your vote.\nThe Display sheet needs your vote.\n"]
    }

    vote(everyone, :text)
    wait(24h)
    second = checkpoint()
    signed_in("lena").send(reminding())
    expect mailed(second) == everyone
    for name in everyone {
      expect emails_to(name, second) == ["{usual_email}\nThe Display sheet needs your vote.\n"]
    }
  })
}

// Di and Ed are only invited. After opening, Cy is disabled, Ed's invitation is deleted, and Fay
// joins.
pub fn lena_opens_and_members_change() -> TestClient {
  admin = signed_in("admin")
  for name in ["di", "ed"] {
    admin.send(Server.people.invite(name, "{name}@example.com", :member))
  }

  lena = lena_opens()
  admin.send(Server.people.set_disabled(id_of(admin, "cy"), true))
  admin.send(Server.people.withdraw(id_of(admin, "ed"), [1]))
  _ = joined("Fay")
  lena
}

test "someone who is invited is reminded, but not if they're disabled, deleted or off the roll"
    with scenarios {
  play(() => {
    lena = lena_opens_and_members_change()
    if each(false, true) { _ = joined("Ed") }
    since = checkpoint()
    lena.send(reminding())
    expect mailed(since) == ["admin", "ann", "bo", "di", "lena"]
  })
}

test "only someone who may close a ballot can send a reminder" with scenarios {
  play(() => {
    (lena, max, admin) = (lena_opens(), lead("Max"), signed_in("admin"))
    admin.send(Server.people.set_role(id_of(admin, "lena"), :member))
    since = checkpoint()
    expect anonymous().send(reminding()) fails e and e.kind is :signed_out
    for other in [signed_in("ann"), max, lena] {
      expect other.send(reminding()) fails e and e.kind is :forbidden
    }

    expect admin.send(reminding(2)) fails e and e.kind is :not_found
    expect mailed(since) == []
    admin.send(reminding())
    expect mailed(since) == everyone
  })
}

test "there's no reminder for a ballot that has closed, or is past its deadline" with scenarios {
  play(() => {
    (lena, since) = (lena_opens(deadline: march("01T10:00:00")), checkpoint())
    if each(false, true) { lena.send(Server.closing.close(1)) } else { move_clock(1h) }
    expect lena.send(reminding()) fails e and e.message == "This ballot has already closed."
    expect mailed(since) == []
  })
}

test "there's no reminder for a ballot from before there were rolls" with scenarios {
  play_on_old_data(before_rolls, () => {
    since = checkpoint()
    expect signed_in(each("lena", "admin")).send(reminding(3)) fails e
      and e.message == "This ballot has no roll, so there's nobody to remind."
    expect mailed(since) == []
  })
}

// ## How many are still to vote

fn outstanding(client: TestClient) -> List<Int>? {
  client.send(Server.reminders.progress(1))?.sheets.map(it => it.still_to_vote)
}

test "only those who may close an open ballot are told how many are still to vote" with scenarios {
  play(() => {
    (lena, admin) = (lena_opens(), signed_in("admin"))
    vote(["ann", "lena"])
    expect outstanding(lena) == [3] and outstanding(admin) == [3]
    expect outstanding(signed_in("ann")) is none and outstanding(lead("Max")) is none
    lena.send(Server.closing.close(1))
    expect outstanding(lena) is none
  })
}

test "each sheet has its own number, and a reminder is refused once both are zero" with scenarios {
  play(() => {
    (lena, since) = (lena_opens(by_size()), checkpoint())
    vote(everyone, :display)
    vote(["ann", "bo"], :text)
    expect outstanding(lena) == [3, 0]
    vote(["admin", "cy", "lena"], :text)
    expect outstanding(lena) == [0, 0]
    expect lena.send(reminding()) fails e and e.message == "Nobody is left to vote."
    expect mailed(since) == []
  })
}

test "a deleted invitation isn't waited for, and disabling someone doesn't change the number"
    with scenarios {
  play(() => {
    (lena, admin) = (lena_opens_and_members_change(), signed_in("admin"))
    expect outstanding(lena) == [6]
    vote(["ann"])
    expect admin.send(Server.people.withdraw(id_of(admin, "ann"), [1])) fails e
      and e.code == "in_use"
    for name in ["ann", "bo"] {
      admin.send(Server.people.set_disabled(id_of(admin, name), true))
      expect outstanding(lena) == [5]
    }
  })
}

// ## Once in 24 hours

pub fn wait_until(day_and_time: Str) { wait(march(day_and_time) - Clock.now()) }

test "a ballot's next reminder waits 24 hours, whoever sends it, and across a restart"
    with scenarios {
  play(() => {
    lena = lena_opens()
    _ = open_ballot(lena)
    wait_until("01T09:00:20.400")
    lena.send(reminding())
    wait(10s)
    kill()
    start([])
    wait_until("01T09:05:00")
    lena.send(reminding(2))

    wait_until("02T08:59:00")
    (senders, since) = ([signed_in("lena"), signed_in("admin")], checkpoint())
    for moment in ["02T08:59:30", "02T09:00:20"] {
      wait_until(moment)
      for sender in senders {
        expect sender.send(reminding()) fails e
          and e.message.ends_with("Another is allowed from 2 March 2027 at 09:00:21 UTC.")
      }
    }

    wait_until("02T09:00:21")
    expect since.outgoing_calls("MAIL").is_empty()
    senders[each(0, 1)].send(reminding())
    expect mailed(since) == everyone
  })
}

test "setting the clock back doesn't allow another reminder" with scenarios {
  play(() => {
    lena = lena_opens()
    lena.send(reminding())
    move_clock(-48h)
    expect lena.send(reminding()) fails e and e.message.contains("allowed from 2 March 2027")
  })
}

test "of two who send a reminder at the same moment, one is refused" with scenarios {
  play(() => {
    (senders, since) = ([lena_opens(), signed_in("admin")], checkpoint())
    simulate(only: [], () => {
      replies = tasks.map_index(2, i => senders[i].post_call(reminding()))
      expect replies.count(it => it.status() == 200) == 1
      expect replies.count(it => it.contains("Another is allowed from")) == 1
      expect mailed(since) == everyone
    })
  })
}

// ## When things fail

test "emails outlast an outage and a restart, and go only to those who then need them"
    with scenarios {
  play(() => {
    (lena, admin, since) = (lena_opens(by_size()), signed_in("admin"), checkpoint())
    set_peer("smtp", :down)
    lena.send(reminding())
    vote(["ann", "bo"], :display)
    vote(["ann"], :text)
    admin.send(Server.people.set_disabled(id_of(admin, "cy"), true))
    kill()
    start([])
    set_peer("smtp", :ok)
    wait(15m)
    expect mailed(since) == ["admin", "bo", "lena"]
    expect emails_to("bo", since) == ["{usual_email}\nThe Text sheet needs your vote.\n"]
  })
}

test "an email that's held up is dropped if its ballot closes, or has a newer reminder"
    with scenarios {
  play(() => {
    (lena, since) = (lena_opens(), checkpoint())
    _ = open_ballot(lena)
    set_peer("smtp", :down)
    for number in [1, 2] { lena.send(reminding(number)) }
    wait(25h)
    signed_in("lena").send(reminding())
    signed_in("lena").send(Server.closing.close(2))
    set_peer("smtp", :ok)
    wait(1h)
    expect mailed(since) == everyone and emails_to("bo", since) == [usual_email]
  })
}

test "any question can be mailed" with scenarios {
  play(() => {
    var wanted = first_plan()
    wanted.question.title =
      each("“Ø” & <b>?", ".\r\nBcc: eve@example.com\n.\nx", "a\u{0}b\rc", "𝕎".repeat(100))
    (lena, since) = (lena_opens(wanted), checkpoint())
    lena.send(reminding())
    expect mailed(since) == everyone
    expect emails_to("bo", since)[0].contains("\n\nhttps://app.example/ballots/1\n")
  })
}

// The relay may get an email twice, if it took one without the server hearing so.
test "whatever fails, a reminder reaches just those who haven't voted, under one id each"
    with scenarios {
  set_time_limit(5m)
  play(() => {
    lena = lena_opens().with_header("idempotency-key", "one-press")
    vote(["ann", "bo", "lena"])
    since = checkpoint()
    simulate(() => {
      _ = lena.post_call(reminding())
      wait(1s)
    })

    lena.send(reminding())
    wait(30m)
    expect Set.of(mailed(since)) == Set.of(["admin", "cy"])
    expect Set.of(since.outgoing_calls("MAIL").map(it => it.header("message-id"))).size == 2
  })
}
