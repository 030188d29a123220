// Invitations that expire or are deleted, which can cost their owner a vote.
import calls { Seen }
import tasks
import test_tabs { BrowserTab, css }
import server/scenarios { TestClient, anonymous, wait }
import ../share/plan { first_plan }
import ./ballots
import ./closing
import ./helpers/accounts { accept_invitation, id_of, invite, joined, signed_in }
import ./helpers/ballot_calls { casting, open_ballot, save_draft }
import ./helpers/journals { before_rolls, play_on_old_data }
import ./helpers/pages { page_of }
import ./main { play }
import ./opening
import ./people
import ./reset
import ./rolls

// Di is invited after No. 1 opens, and before Nos. 2 to 4. No. 3 has closed. Returns her code.
fn invite_di_among_ballots(admin: TestClient) -> Text {
  _ = open_ballot(admin)
  code = invite("Di")
  for _ in 2..=4 { _ = open_ballot(admin) }
  admin.send(Server.closing.close(3))
  code
}

fn question_in(tab: BrowserTab) -> Text { tab.texts(css("dialog h2, dialog p")).join(" ") }

fn is_listed(tab: BrowserTab, name: Str) -> Bool {
  tab.has_text(css(".list"), "{name} ({name.lower_ascii()}@example.com)")
}

test "someone whose link has expired is invited again, and keeps their place on a roll"
    with scenarios, test_tabs {
  play(() => {
    code = invite("Di")
    _ = open_ballot(signed_in("admin"))
    wait(24h * 8)
    expect accept_invitation(code) fails e
      and e.message == "This link has been used or has expired."

    joined("Di").send(casting(1, [1, 2, 3, 4]))
    expect page_of("Di", 1).texts(css("#roll li")) == ["Admin", "Di (invited)"]
  })
}

test "an admin is told which votes a deletion would cost, and declining changes nothing"
    with scenarios, test_tabs {
  play(() => {
    admin = signed_in("admin")
    (code, tab) = (invite_di_among_ballots(admin), admin.open_tab("/people"))
    tab.click("Delete di@example.com")
    expect question_in(tab)
      == "Delete the invitation for Di? They're on the roll of open ballots No. 2 and No. 4, and would lose their vote in them for good. Inviting them again without deleting sends a new link and keeps their place."
    if each(false, true) { tab.press("escape") } else { tab.click("Keep it") }
    expect tab.has_text(css(".list li", showing: "di@example.com"), "member, invited")

    accept_invitation(code)
    for number in [2, 4] { signed_in("Di").send(casting(number, [1, 2, 3, 4])) }
  })
}

test "someone whose invitation was deleted is told why their name is on a roll that they aren't on"
    with scenarios, test_tabs {
  play(() => {
    admin = signed_in("admin")
    (code, tab) = (invite_di_among_ballots(admin), admin.open_tab("/people"))
    tab.click("Delete di@example.com")
    tab.click("Delete it")
    expect not is_listed(tab, "Di")
    expect anonymous().post_call(Server.reset.set_password(code, "a-password")).status() == 400

    di = joined("Di")
    expect di.send(casting(2, [1, 2, 3, 4])) fails e and e.kind is :forbidden
    own = di.open_tab("/ballots/2")
    expect own.texts(css("#roll li")) == ["Admin", "Di (invited)"]
    expect own.has_text(
      css("#onlooker"),
      "A deleted invitation loses its place on the roll, though its name stays listed.",
    )
  })
}

test "an admin is asked about someone who is on no roll, with no word of a vote"
    with scenarios, test_tabs {
  play(() => {
    admin = signed_in("admin")
    (_, _, tab) = (invite_di_among_ballots(admin), invite("Ed"), admin.open_tab("/people"))
    tab.click("Delete ed@example.com")
    expect question_in(tab) == "Delete the invitation for Ed? Their link will stop working."
    expect is_listed(tab, "Ed")
    tab.click("Delete it")
    expect is_listed(tab, "Di") and not is_listed(tab, "Ed")
  })
}

test "a ballot from before there were rolls isn't named, since a deletion costs no vote in it"
    with scenarios, test_tabs {
  set_time_limit(120s)
  play_on_old_data(before_rolls, () => {
    admin = signed_in("admin")
    (_, tab) = (invite("Eve"), admin.open_tab("/people"))
    tab.click("Delete eve@example.com")
    expect question_in(tab) == "Delete the invitation for Eve? Their link will stop working."
    tab.click("Delete it")
    joined("Eve").send(casting(3, [1, 2, 3]))
  })
}

test "someone who is disabled can't be invited again, so the question says to enable them"
    with scenarios, test_tabs {
  play(() => {
    admin = signed_in("admin")
    (_, tab) = (invite_di_among_ballots(admin), admin.open_tab("/people"))
    tab.click("Disable di@example.com")
    expect invite("Di") fails e and e.code == "taken"
    tab.click("Delete di@example.com")
    expect question_in(tab).contains("for good. Enabling them and inviting them again without")
    tab.click("Keep it")
    tab.click("Enable di@example.com")
    joined("Di").send(casting(2, [1, 2, 3, 4]))
  })
}

test "if a ballot opens while the question is up, the admin is told, and asked afresh"
    with scenarios, test_tabs {
  play(() => {
    admin = signed_in("admin")
    (_, tab) = (invite("Di"), admin.open_tab("/people"))
    tab.click("Delete di@example.com")
    _ = open_ballot(admin)
    tab.click("Delete it")
    expect is_listed(tab, "Di") and tab.screen().contains("so nothing was deleted")

    tab.click("Delete di@example.com")
    expect question_in(tab).contains("open ballot No. 1, and would lose their vote in it for good.")
    admin.send(Server.closing.close(1))
    tab.click("Delete it")
    expect not is_listed(tab, "Di")
  })
}

test "an invitation that's deleted just as a ballot opens is kept exactly if the roll names it"
    with scenarios {
  play(() => {
    admin = signed_in("admin")
    _ = invite("Di")
    opening = Server.opening.open(save_draft(admin, first_plan()), Seen.of(first_plan()), none)
    deleting = Server.people.withdraw(id_of(admin, "Di"), [])
    simulate(only: [], () => {
      _ = tasks.map_index(2, i => if i == 0 {
        admin.post_call(opening)
      } else {
        admin.post_call(deleting)
      })

      expect admin.send(Server.people.list()).any(it => it.name == "Di")
        == (admin.send(Server.rolls.of_ballot(1)) else never).any(it => it.name == "Di")
    })
  })
}

// ## Whatever has happened before

type Step = open | open_for_an_hour | close_oldest | wait_two_hours | invite_di | disable_or_enable
type Steps = List<Step> where it.size <= 8

// The ballots that are open, and those of them in which Di would vote if she joined.
data Story { open: List<Int> = [], hers: List<Int> = [], is_disabled: Bool = false }

// Di is invited before these steps, or at the first `invite_di`.
fn act_out(admin: TestClient, steps: [Step]) -> Story {
  var story = Story {}, timed = List<Int>(), is_invited = not steps.has(:invite_di)
  if is_invited { _ = invite("Di") }
  for step in steps {
    match step {
      :open | :open_for_an_hour => {
        number = open_ballot(admin, deadline: if step is :open { none } else { Clock.now() + 1h })
        story.open.push(number)
        if step is :open_for_an_hour { timed.push(number) }
        if is_invited and not story.is_disabled { story.hers.push(number) }
      }
      :close_oldest => if not story.open.is_empty() {
        admin.send(Server.closing.close(story.open.remove(0)))
      }
      :wait_two_hours => {
        wait(2h)
        story.open.retain(it => not timed.has(it))
      }
      :invite_di => if not story.is_disabled {
        _ = invite("Di")
        is_invited = true
      }
      :disable_or_enable => if is_invited {
        story.is_disabled = not story.is_disabled
        admin.send(Server.people.set_disabled(id_of(admin, "Di"), story.is_disabled))
      }
    }
  }

  Story { ..story, hers: story.hers.filter(it => story.open.has(it)) }
}

fn numbers_in(text: Str) -> List<Int> {
  text.split(' ').list().filter_map(word => word.replace(",", "").to_int())
}

fn press_after(steps: [Step], button: Int, opens_meanwhile: Bool) {
  play(() => {
    admin = signed_in("admin")
    var story = act_out(admin, steps), agreed_to = List<Int>()
    tab = admin.open_tab("/people")
    pressed = css(".list button:nth-last-of-type({button + 1})")
    expect tab.count(css(".list button")) == 4
    tab.click(pressed)
    if opens_meanwhile and tab.count(css("dialog")) > 0 and not story.is_disabled {
      story.hers.push(open_ballot(admin))
    }

    // If the question is out of date, they may have to press again.
    for is_retry in [false, true] {
      if tab.count(css("dialog")) == 0 { break }
      agreed_to = numbers_in(question_in(tab))
      tab.click("Delete it")
      if is_listed(tab, "Di") and not is_retry { tab.click(pressed) }
    }

    if is_listed(tab, "Di") {
      admin.send(Server.people.set_disabled(id_of(admin, "Di"), false))
    }

    di = joined("Di")
    lost = story.hers.filter(it => not di.send(Server.ballots.summary(it)).is_admitted)
    expect lost == agreed_to
  })
}

type RowButton = Int where 0 <= it < 4

test "any button on an invitee's row costs them exactly the votes that the admin agreed to" (
  steps: Steps,
  button: RowButton,
  opens_meanwhile: Bool,
) with scenarios, test_tabs {
  set_time_limit(5m)
  press_after(steps, button, opens_meanwhile)
}

// A quick run only draws a few scenes. After this one, Di has a place in Nos. 4 and 6.
test "each button does so after every kind of step" with scenarios, test_tabs {
  set_time_limit(5m)
  steps: List<Step> = [
    :open, :invite_di, :open, :open_for_an_hour, :open, :close_oldest, :close_oldest,
    :disable_or_enable, :open, :disable_or_enable, :wait_two_hours, :invite_di, :open_for_an_hour,
  ]

  press_after(steps, each(0..4), each(false, true))
}
