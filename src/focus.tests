// Someone who uses the keyboard never loses their place.
import test_tabs { BrowserTab, css }
import server/scenarios { wait }
import ./main { play }
import ./opening { open_ballot }
import ./people { lead }
import ./voting { progress, rank, slip }

fn is_focus_within(tab: BrowserTab, element: Str) -> Bool {
  tab.count(css("{element}:focus, {element} :focus")) == 1
}

test "casting by keyboard leaves the focus on the slip, where Enter changes nothing"
    with scenarios, test_tabs {
  play(() => {
    lena = lead("lena")
    tab = lena.open_tab("/ballots/{open_ballot(lena)}")
    rank(tab, [3, 1, 4, 2])
    tab.press_in("Cast ballot", "enter")
    wait(1s)
    expect progress(tab).contains("is cast") and is_focus_within(tab, ".slip")

    tab.press("enter")
    expect progress(tab).contains("is cast") and slip(tab) == "Fig. 3, Fig. 1, Fig. 4, Fig. 2"
    expect lena.send(Server.voting.my_ranking(1)) == [3, 1, 4, 2]
  })
}
