import server/scenarios
import ./account { joined }
import ./main { play }
import ./people { lead }

test "only a lead starts a draft" with scenarios {
  play(() => {
    expect not lead("lena").send(Server.drafts.start()).is_empty()
    expect joined("ann").send(Server.drafts.start()) fails e
      and e.message == "Only a lead designer can prepare a ballot."
  })
}
