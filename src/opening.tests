import tasks
import test_tabs { css }
import server/backend { fake_user }
import server/scenarios { wait }
import ../share/design { Overshoot, Settings, Spacing }
import ../share/plan { Question, Words, first_plan }
import ./ballots
import ./helpers/accounts { joined, lead, signed_in }
import ./helpers/ballot_calls { open_ballot, overshoots, save_draft }
import ./helpers/pages { new_bench }
import ./helpers/samples { by_size, plan_with, titled }
import ./main { play }

// Each version is due 2,000 times, and the limits are about five standard deviations from that.
test "each version is about as likely to be the twin, and no two ballots share a seed" {
  version_count = each(2..7)
  (lena, seen) = (fake_user("lena"), Seen.of(plan_with(version_count)))
  var times = List.filled(version_count, 0), seeds = Set<Text>()
  for _ in 0..2000 * version_count {
    drawn = open(lena, "draft", seen, none).value
    times[drawn.twin] += 1
    seeds.add(drawn.seed)
  }

  expect times.all(count => 1800 <= count <= 2200)
  expect seeds.size == 2000 * version_count
}

test "a lead opens what's on the bench, and members see it at once" with scenarios, test_tabs {
  play(() => {
    (tab, member) = (new_bench(), joined("ann").open_tab("/"))
    expect member.has_text(css("#open"), "Nothing is up for a vote")
    tab.type("Question", "Rounder?")
    tab.click("Remove version 1")
    tab.click("Save and open…")
    expect tab.has_text(css("dialog"), "3 unlabeled figures: your 2 versions")
    tab.click("Open the ballot")
    expect tab.address() == "/ballots/1"
    expect scenarios.becomes_true(15s, () => member.is_visible("Rounder?"))
    expect member.has_text(css("#open .caption"), "No. 1 · lena")
    tab.visit("/")
    expect not tab.is_visible("Your drafts")
  })
}

test "a slider that's moved while the draft is being saved isn't left out of the ballot"
    with scenarios, test_tabs {
  play(() => {
    tab = new_bench()
    tab.set_network(:late_request(1500ms))
    tab.click("Save and open…")
    tab.type("Overshoot of version 3", "33")
    wait(3s)
    expect not tab.is_visible("Open the ballot")

    tab.click("Save and open…")
    tab.click("Open the ballot")
    expect Set.of(overshoots(signed_in("lena"), 1)) == Set.of([0, 10, 33])
  })
}

test "a deadline has to be within the coming year" with scenarios, test_tabs {
  play(() => {
    tab = new_bench()
    tab.click("Save and open…")
    tab.type("Deadline", "2027-02-27T12:00")
    tab.click("Open the ballot")
    expect tab.is_visible("That time has already passed.")
    tab.type("Deadline", "2207-03-05T12:00")
    tab.click("Open the ballot")
    expect tab.is_visible("Choose a time within a year.")
    tab.type("Deadline", "2027-03-05T12:00")
    tab.click("Open the ballot")
    expect tab.address() == "/ballots/1"
  })
}

test "a lead can't slip in a duplicate of their own" with scenarios, test_tabs {
  play(() => {
    var rigged = first_plan()
    rigged.versions[2].settings = rigged.versions[0].settings
    lena = lead("lena")
    expect lena.open_tab("/drafts/{save_draft(lena, rigged)}").is_disabled("Save and open…")
    expect open_ballot(lena, rigged) fails e
      and e.message == "Versions 1 and 3 are identical. Move a slider on one."
  })
}

// A draft by size on the o, whose versions have these overshoots and spacings.
fn spaced(words: Words, settings: [(Overshoot, Spacing)]) -> Plan {
  var wanted = by_size(plan_with(settings.size))
  wanted.question.words = words
  for i, (overshoot, spacing) in settings {
    wanted.versions[i].settings = Settings { overshoot, spacing }
  }

  wanted
}

const advice = "differ only in spacing, which one letter can't show on Display. Add a longer test word, ideally as the first."

test "a draft by size that's only about spacing is saved, but needs a longer word to open"
    with scenarios, test_tabs {
  set_time_limit(120s)
  play(() => {
    (lena, words) = (lead("lena"), each("o", "o o"))
    wanted = spaced(words, [(10, -30), (10, 0), (10, 30)])
    tab = lena.open_tab("/drafts/{save_draft(lena, wanted)}")
    expect tab.texts(css("#problems li")) == ["Versions 1, 2 and 3 {advice}"]
    expect tab.is_disabled("Save and open…")
    tab.click("Save draft")
    expect tab.is_visible("The draft is saved.")
    expect open_ballot(lena, wanted) fails e and e.message == "Versions 1, 2 and 3 {advice}"

    if each(false, true) {
      tab.type("Test words", "o no")
    } else {
      tab.click("One ranking for both sizes")
    }

    tab.click("Save and open…")
    tab.click("Open the ballot")
    expect tab.address() == "/ballots/1"
  })
}

test "only the versions that would look alike are named" with scenarios, test_tabs {
  play(() => {
    lena = lead("lena")
    tab = lena.open_tab("/drafts/{save_draft(lena, spaced("o", [(0, 0), (10, 0), (10, 30)]))}")
    expect tab.texts(css("#problems li")) == ["Versions 2 and 3 {advice}"]
    tab.type("Overshoot of version 3", "11")
    tab.click("Save and open…")
    tab.click("Open the ballot")
    expect tab.address() == "/ballots/1"
  })
}

test "a draft is opened only by its lead, and only as they last saw it" with scenarios {
  play(() => {
    (lena, wanted) = (lead("lena"), titled("Newer"))
    id = save_draft(lena, wanted)
    expect lena.send(Server.opening.open(id, Seen.of(first_plan()), none)) fails e
      and e.code == "changed_elsewhere"
    call = Server.opening.open(id, Seen.of(wanted), none)
    expect lead("max").send(call) fails e and e.kind is :not_found
    expect joined("ann").send(call) fails e and e.kind is :forbidden
  })
}

test "a draft that's opened from three tabs at once makes one ballot" with scenarios {
  play(() => {
    lena = lead("lena")
    call = Server.opening.open(save_draft(lena, first_plan()), Seen.of(first_plan()), none)
    replies = tasks.map_index(3, _ => lena.post_call(call))
    expect replies.count(reply => reply.status() == 200) == 1
    expect lena.send(Server.ballots.list()).size == 1
  })
}
