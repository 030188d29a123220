// Nothing that a member does to their ranking is lost.
import test_tabs { BrowserTab, css, role }
import server/scenarios { wait }
import ./helpers/accounts { lead, sign_in_by_form, signed_in }
import ./helpers/ballot_calls { cast_by, casting, open_ballot }
import ./helpers/pages { new_bench, progress, rank, slip }
import ./helpers/samples { plan_with }
import ./main { play }

test "going back to the earlier ranking while a new one is on its way isn't called cast"
    with scenarios, test_tabs {
  play(() => {
    lena = lead("lena")
    _ = open_ballot(lena)
    lena.send(casting(1, [1, 2, 3, 4]))
    tab = lena.open_tab("/ballots/1")
    rank(tab, [4, 3, 4, 3])
    tab.set_network(:late_request(1500ms))
    tab.click("Cast ballot")
    rank(tab, [4, 4])
    expect not progress(tab).contains("is cast")

    wait(3s)
    expect slip(tab) == "Fig. 1, Fig. 2, Fig. 3, Fig. 4" and not progress(tab).contains("is cast")
    tab.click("Cast ballot")
    expect cast_by(lena, 1) == [1, 2, 3, 4]
  })
}

test "a half-made ranking survives a reload" with scenarios, test_tabs {
  play(() => {
    lena = lead("lena")
    tab = lena.open_tab("/ballots/{open_ballot(lena)}")
    rank(tab, [4, 2])
    tab.reload()
    expect slip(tab) == "Fig. 4, Fig. 2"
  })
}

test "an uncast ranking stays with its ballot, and goes at a sign-out" with scenarios, test_tabs {
  play(() => {
    lena = lead("lena")
    tab = lena.open_tab("/ballots/{open_ballot(lena)}")
    tab.set_allowed(:dialogs, true)
    rank(tab, [4, 2])
    tab.visit("/ballots/{open_ballot(lena)}")
    expect slip(tab) == "" and tab.stored(:session, "ranking 1") is not none

    tab.click("Account menu")
    tab.click("Sign out")
    sign_in_by_form(tab, "lena", "a-password")
    tab.visit("/ballots/1")
    expect progress(tab) == "4 figures left to rank."
  })
}

test "a browser that can store nothing still opens a ballot, and votes in it"
    with scenarios, test_tabs {
  play(() => {
    tab = new_bench()
    tab.set_storage_full(true)
    tab.click("Remove version 1")
    tab.click("Save and open…")
    tab.click("Open the ballot")
    rank(tab, [2, 3, 1])
    tab.click("Cast ballot")
    expect progress(tab).contains("is cast")
    expect cast_by(signed_in("lena"), 1) == [2, 3, 1]
    expect tab.texts(role(:alert)).all(it => it.is_blank())
  })
}

type Step = finish_or_reorder | toggle_one | start_over_or_undo | cast_slowly | reload | pause
type Steps = List<Step> where it.size <= 8

fn figures_on_slip(tab: BrowserTab) -> List<Int> {
  tab.texts(css(".ranked .figure-number")).map(it => it.strip_prefix("Fig. ")?.to_int() else never)
}

test "only its member changes a slip, and one that says it's cast is the one that counts" (
  steps: Steps,
) with scenarios, test_tabs {
  set_time_limit(5m)
  play(() => {
    admin = signed_in("admin")
    _ = open_ballot(admin, plan_with(2))
    admin.send(casting(1, [1, 2, 3]))
    tab = admin.open_tab("/ballots/1")
    var is_on_its_way = false
    for step in steps + [Step.pause] {
      made = figures_on_slip(tab)
      match step {
        :finish_or_reorder => {
          rank(
            tab,
            if made is [_, second, _] {
              [second, second]
            } else {
              [1, 2, 3].filter(it => not made.has(it))
            },
          )
        }
        :toggle_one => rank(tab, [1])
        :start_over_or_undo => tab.click(css(".slip .ghost.end"))
        :cast_slowly => if not is_on_its_way and tab.is_enabled("Cast ballot") {
          tab.set_network(:late_request(1500ms))
          tab.click("Cast ballot")
          is_on_its_way = true
        }
        // A reload during a cast is left to Stet, which says that it may not have been saved.
        :reload => if not is_on_its_way {
          tab.reload()
          expect figures_on_slip(tab) == made
        }
        :pause => {
          was_called_cast = progress(tab).contains("is cast")
          wait(3s)
          is_on_its_way = false
          is_counted = cast_by(admin, 1) == made
          expect figures_on_slip(tab) == made
          expect progress(tab).contains("is cast") == is_counted
          expect is_counted or not was_called_cast
        }
      }
    }
  })
}
