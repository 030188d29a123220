import test_tabs { css, role }
import server/scenarios
import ../share/design { Settings }
import ../share/face { Ink, ink_of }
import ./closing
import ./helpers/accounts { joined, lead, signed_in }
import ./helpers/ballot_calls { open_ballot, save_draft, vote_by_eye }
import ./helpers/pages { labels, new_bench }
import ./helpers/samples { titled }
import ./main { play }

test "only a lead starts a draft" with scenarios, test_tabs {
  play(() => {
    ann = joined("ann")
    expect not ann.open_tab("/").is_visible("New ballot")
    expect ann.send(Server.drafts.start()) fails e
      and e.message == "Only a lead designer can prepare a ballot."
  })
}

test "not even an admin can read, change or delete someone else's draft" with scenarios {
  play(() => {
    (id, admin) = (lead("lena").send(Server.drafts.start()), signed_in("admin"))
    expect admin.send(Server.drafts.mine()).is_empty()
    expect admin.send(Server.drafts.one(id)) fails e and e.kind is :not_found
    expect admin.send(Server.drafts.save(id, Edit.of(first_plan(), first_plan()))) fails e
      and e.kind is :not_found
    expect admin.send(Server.drafts.delete(id, Seen.of(first_plan()))) fails e
      and e.kind is :not_found
  })
}

test "the drawing follows the sliders, and what's saved is what was drawn"
    with scenarios, test_tabs {
  play(() => {
    tab = new_bench()
    tab.type("Overshoot of version 2", "14")
    tab.type("Width of version 2", "110")
    tab.type("Spacing of version 2", "-12")
    expect tab.texts(css("#version-2 .reading")) == ["14", "110%", "−12"]
    expect tab.texts(css("#version-2 text")) == ["577 units", "+14"]
    drawn = tab.attribute(css("#version-2 .on-trial"), "d") else never
    expect ink_of(drawn) == Ink { left: 30, bottom: -14, right: 547, top: 514 }

    tab.click("Save draft")
    saved = signed_in("lena").send(Server.drafts.mine())
    expect saved[0].plan.versions[1].settings
      == Settings { overshoot: 14, width: 110, spacing: -12 }
  })
}

test "each slider covers its setting's whole range, and shows a saved end of it"
    with scenarios, test_tabs {
  play(() => {
    var wanted = first_plan()
    wanted.versions[0].settings = Settings { overshoot: 40, width: 120, spacing: -30 }
    lena = lead("lena")
    tab = lena.open_tab("/drafts/{save_draft(lena, wanted)}")
    sliders = ["Overshoot", "Width", "Spacing"].map(it => "{it} of version 1")
    expect sliders.map(it => tab.attribute(it, "min") else never) == ["0", "80", "-30"]
    expect sliders.map(it => tab.attribute(it, "max") else never) == ["40", "120", "30"]
    expect sliders.map(it => tab.value(it)) == ["40", "120", "-30"]
  })
}

test "a draft has from two to six versions" with scenarios, test_tabs {
  play(() => {
    tab = new_bench()
    tab.click("Remove version 1")
    expect tab.value("Label of version 1") == "House" and tab.is_disabled("Remove version 1")
    tab.click("Add a version")
    expect tab.texts(css("#problems li"))
      == ["Versions 2 and 3 are identical. Move a slider on one."]
    for _ in 0..3 { tab.click("Add a version") }
    expect tab.count(css(".plate")) == 6 and tab.is_disabled("Add a version")
    tab.press_in("Add a version", "enter")
    expect tab.count(css(".plate")) == 6 and tab.texts(role(:alert)).all(it => it.is_blank())
  })
}

test "choosing a letter suggests its words, unless the lead has typed their own"
    with scenarios, test_tabs {
  play(() => {
    tab = new_bench()
    tab.type("Letter on trial", "c")
    expect tab.value("Test words") == "cocoa conic once ounce"
    tab.type("Test words", "coin")
    tab.type("Letter on trial", "e")
    expect tab.texts(css("#problems li")) == ["“coin” has no e in it."]
  })
}

test "a draft is listed until it's deleted" with scenarios, test_tabs {
  play(() => {
    tab = new_bench()
    tab.type("Question", "Rounder?")
    tab.click("Save draft")
    tab.visit("/")
    tab.click("Rounder?")
    tab.type("Question", "Never mind")
    tab.click("Delete draft")
    tab.click("Delete")
    expect tab.address() == "/" and not tab.is_visible("Your drafts")
  })
}

test "a save from a screen that's behind doesn't undo a newer one" with scenarios {
  play(() => {
    lena = lead("lena")
    (newer, stale) = (titled("Newer"), titled("Stale"))
    id = save_draft(lena, newer)
    expect lena.send(Server.drafts.save(id, Edit.of(first_plan(), stale))) fails e
      and e.code == "changed_elsewhere"
    expect lena.send(Server.drafts.one(id)) == newer
  })
}

test "a lead can draft another round from a ballot, but only once it has closed"
    with scenarios, test_tabs {
  play(() => {
    (lena, ann) = (lead("lena"), joined("ann"))
    var wanted = titled("Rounder?")
    wanted.versions[1].settings.width = 93
    _ = open_ballot(lena, wanted)
    expect lena.send(Server.drafts.start_from(1)) fails e
      and e.message == "Its versions are sealed until it closes."

    lena.send(Server.closing.close(1))
    expect not ann.open_tab("/ballots/1").is_visible("Draft another round")
    expect ann.send(Server.drafts.start_from(1)) fails e and e.kind is :forbidden
    tab = lena.open_tab("/ballots/1")
    tab.click("Draft another round")
    expect tab.value("Question") == "Rounder?" and tab.value("Width of version 2") == "93"
  })
}

test "another round belongs to whoever drafts it, and has the versions in the first draft's order"
    with scenarios, test_tabs {
  play(() => {
    (lena, voters) = (lead("Lena"), ["ann", "bo", "cy", "di"].map(name => joined(name)))
    _ = open_ballot(lena)
    max = lead("Max")
    for voter in voters { vote_by_eye(voter, 1, [22, 0, 10]) }
    lena.send(Server.closing.close(1))

    tab = max.open_tab("/ballots/1")
    expect tab.is_visible("Generous wins")
    tab.click("Draft another round")
    expect labels(tab) == ["Flat", "House", "Generous"]
    expect max.send(Server.drafts.mine()).map(it => it.plan) == [first_plan()]
    expect lena.send(Server.drafts.mine()).is_empty()
  })
}

test "a lead chooses a ranking for each size, and another round keeps that"
    with scenarios, test_tabs {
  play(() => {
    tab = new_bench()
    expect tab.is_checked("One ranking for both sizes")
    tab.click("A ranking for each size")
    tab.reload()
    expect tab.is_checked("A ranking for each size")
    tab.click("Save and open…")
    expect tab.has_text(css("dialog"), "at text and display sizes apart")
    tab.click("Open the ballot")
    expect tab.texts(css("[role=tab] b")) == ["Text", "Display"]

    tab.click("Close the ballot…")
    tab.click("Close it")
    tab.click("Draft another round")
    expect tab.is_checked("A ranking for each size")
    tab.press_in("A ranking for each size", "up")
    tab.click("Save and open…")
    tab.click("Open the ballot")
    expect tab.count(css("[role=tab]")) == 0 and tab.is_visible("Fig. 1")
  })
}

test "a version that's added after another was removed gets a label of its own"
    with scenarios, test_tabs {
  play(() => {
    tab = new_bench()
    tab.click("Add a version")
    tab.click("Remove version 1")
    tab.click("Add a version")
    expect labels(tab) == ["House", "Generous", "Version 4", "Version 5"]
  })
}

test "a suggested label isn't one that the lead has typed" with scenarios, test_tabs {
  play(() => {
    tab = new_bench()
    tab.type("Label of version 1", "version  4")
    tab.click("Add a version")
    expect labels(tab) == ["version  4", "House", "Generous", "Version 5"]
  })
}
