import time
import server/scenarios {
  Checkpoint, TestClient, anonymous, checkpoint, kill, move_clock, start, wait,
}
import ../share/plan { Plan, Sheet, first_plan }
import ./account { joined, signed_in }
import ./closing
import ./main { play }
import ./old_ballots { play_on_old_data }
import ./opening { by_size, open_ballot }
import ./people { id_of, lead }
import ./reminders
import ./voting { casting }

pub const everyone: List<Text> = ["admin", "ann", "bo", "cy", "lena"]

// Lena opens ballot No. 1, with those five on its roll.
pub fn lena_opens(wanted: Plan = first_plan(), deadline: Moment? = none) -> TestClient {
  for name in ["Ann", "Bo", "Cy"] { _ = joined(name) }
  lena = lead("Lena")
  _ = open_ballot(lena, wanted, deadline)
  lena
}

pub fn vote(names: [Text], sheet: Sheet = :both) {
  for name in names { signed_in(name).send(casting([1, 2, 3, 4], sheet: sheet)) }
}

pub fn reminding(number: Int = 1) -> calls.ExportCall<()> { Server.reminders.send(number) }

// Who has had an email, once for each. It first lets them all go out.
pub fn mailed(since: Checkpoint) -> List<Text> {
  wait(10s)
  since.outgoing_calls("MAIL").map(it => Text(it.header("to").cut('@').0.replace("<", ""))).sorted()
}

pub fn emails_to(name: Str, since: Checkpoint) -> List<Text> {
  since.outgoing_calls("MAIL {name}@example.com")
    .map(it => "{it.header("subject")}\n{it.body.replace("\r", "")}")
}

pub const usual_email = """
  Ballot No. 1 needs your vote
  How far should the o overshoot?

  https://app.example/ballots/1

  """

pub fn march(day_and_time: Str) -> Moment { time.parse("2027-03-{day_and_time}Z") else never }

test "each of those who haven't voted gets the question, a link and the deadline" with scenarios {
  play(() => {
    lena = lena_opens(deadline: march("05T17:00:00"))
    vote(["ann", "lena"])
    since = checkpoint()
    lena.send(reminding())
    expect mailed(since) == ["admin", "bo", "cy"]
    for name in ["admin", "bo", "cy"] {
      expect emails_to(name, since)
        == ["{usual_email}\nVoting closes on 5 March 2027 at 17:00 UTC.\n"]
    }
  })
}

test "in a ballot by size, an email names the sheets that its reader still has to cast"
    with scenarios {
  play(() => {
    (lena, first) = (lena_opens(by_size()), checkpoint())
    lena.send(reminding())
    expect mailed(first) == everyone
    for name in everyone {
      expect emails_to(name, first)
        == ["{usual_email}\nThe Text sheet needs your vote.\nThe Display sheet needs your vote.\n"]
    }

    vote(everyone, :text)
    wait(24h)
    second = checkpoint()
    signed_in("lena").send(reminding())
    expect mailed(second) == everyone
    for name in everyone {
      expect emails_to(name, second) == ["{usual_email}\nThe Display sheet needs your vote.\n"]
    }
  })
}

// Di and Ed are only invited. After opening, Cy is disabled, Ed's invitation is deleted, and Fay
// joins.
pub fn lena_opens_and_members_change() -> TestClient {
  admin = signed_in("admin")
  for name in ["di", "ed"] {
    admin.send(Server.people.invite(name, "{name}@example.com", :member))
  }

  lena = lena_opens()
  admin.send(Server.people.set_disabled(id_of(admin, "cy"), true))
  admin.send(Server.people.withdraw(id_of(admin, "ed")))
  _ = joined("Fay")
  lena
}

test "someone who is invited is reminded, but not if they're disabled, deleted or off the roll"
    with scenarios {
  play(() => {
    lena = lena_opens_and_members_change()
    if each(false, true) { _ = joined("Ed") }
    since = checkpoint()
    lena.send(reminding())
    expect mailed(since) == ["admin", "ann", "bo", "di", "lena"]
  })
}

test "only someone who may close a ballot can send a reminder" with scenarios {
  play(() => {
    (lena, max, admin) = (lena_opens(), lead("Max"), signed_in("admin"))
    admin.send(Server.people.set_role(id_of(admin, "lena"), :member))
    since = checkpoint()
    expect anonymous().send(reminding()) fails e and e.kind is :signed_out
    for other in [signed_in("ann"), max, lena] {
      expect other.send(reminding()) fails e and e.kind is :forbidden
    }

    expect admin.send(reminding(2)) fails e and e.kind is :not_found
    expect mailed(since) == []
    admin.send(reminding())
    expect mailed(since) == everyone
  })
}

test "there's no reminder for a ballot that has closed, or is past its deadline" with scenarios {
  play(() => {
    (lena, since) = (lena_opens(deadline: march("01T10:00:00")), checkpoint())
    if each(false, true) { lena.send(Server.closing.close(1)) } else { move_clock(1h) }
    expect lena.send(reminding()) fails e and e.message == "This ballot has already closed."
    expect mailed(since) == []
  })
}

test "there's no reminder for a ballot from before there were rolls" with scenarios {
  play_on_old_data(() => {
    since = checkpoint()
    expect signed_in(each("lena", "admin")).send(reminding(3)) fails e
      and e.message == "This ballot has no roll, so there's nobody to remind."
    expect mailed(since) == []
  })
}
