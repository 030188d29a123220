// Nothing that a member does to their ranking is lost.
import test_tabs
import server/scenarios { wait }
import ./main { play }
import ./opening { open_ballot }
import ./people { lead }
import ./voting { casting, progress, rank, slip }

test "going back to the earlier ranking while a new one is on its way isn't called cast"
    with scenarios, test_tabs {
  play(() => {
    lena = lead("lena")
    _ = open_ballot(lena)
    lena.send(casting([1, 2, 3, 4]))
    tab = lena.open_tab("/ballots/1")
    rank(tab, [4, 3, 4, 3])
    tab.set_network(:late_request(1500ms))
    tab.click("Cast ballot")
    rank(tab, [4, 4])
    expect not progress(tab).contains("is cast")

    wait(3s)
    expect slip(tab) == "Fig. 1, Fig. 2, Fig. 3, Fig. 4" and not progress(tab).contains("is cast")
    tab.click("Cast ballot")
    expect lena.send(Server.voting.my_ranking(1)) == [1, 2, 3, 4]
  })
}
