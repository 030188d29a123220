// The screens in narrow windows.
import test_tabs { css }
import server/scenarios
import ./account { joined }
import ./closing
import ./main { play }
import ./opening { open_ballot }
import ./people { lead }
import ./results { vote_sharply }

test "a phone shows all of each average place" with scenarios, test_tabs {
  play(() => {
    lena = lead("lena")
    _ = open_ballot(lena)
    for name in ["ann", "bo", "cy"] { vote_sharply(joined(name), [10, 22, 0]) }
    lena.send(Server.closing.close(1))

    tab = lena.open_tab("/ballots/1")
    tab.resize(360, 740)
    expect not tab.overflows_horizontally(css("#standings tbody tr"))
  })
}
