import test_tabs { open_tab }
import server/scenarios { checkpoint }
import ./closing
import ./helpers/accounts { accept_invitation, id_of, joined, lead, mailed_code, signed_in }
import ./helpers/ballot_calls { casting, open_ballot, save_draft }
import ./helpers/samples { titled }
import ./main { play }

test "an admin invites someone as an admin, demotes them, and disables them"
    with scenarios, test_tabs {
  play(() => {
    (office, since) = (signed_in("admin").open_tab("/account"), checkpoint())
    office.click("People")
    office.type("Their name", "ann")
    office.type("Their email", "ann@example.com")
    office.type("Their role", "admin")
    office.click("Invite")
    accept_invitation(mailed_code("ann", since))

    ann = signed_in("ann")
    expect ann.send(Server.people.list()).size == 2
    office.click("Make ann@example.com member")
    expect ann.send(Server.people.list()) fails e and e.kind is :forbidden
    office.click("Disable ann@example.com")
    expect ann.send(Server.people.list()) fails e and e.kind is :signed_out
  })
}

test "a lead can't choose their voters" with scenarios {
  play(() => {
    (lena, _) = (lead("lena"), joined("bo"))
    bo_id = id_of(signed_in("admin"), "bo")
    inviting = Server.people.invite("cy", "cy@example.com", :member)
    expect lena.send(inviting) fails e and e.kind is :forbidden
    expect lena.send(Server.people.set_disabled(bo_id, true)) fails e and e.kind is :forbidden
    expect lena.send(Server.people.set_role(bo_id, :lead)) fails e and e.kind is :forbidden
  })
}

test "an admin can disable another, even the first, but not themselves" with scenarios {
  play(() => {
    (ann, first) = (joined("ann", :admin), signed_in("admin"))
    ann_id = id_of(ann, "ann")
    ann.send(Server.people.set_disabled(id_of(ann, "admin"), true))
    expect first.send(Server.people.list()) fails e and e.kind is :signed_out
    expect ann.send(Server.people.set_disabled(ann_id, true)) fails e and e.kind is :forbidden
  })
}

test "a lead who is made a member can only vote, and has the rest back with the role"
    with scenarios, test_tabs {
  play(() => {
    (admin, lena) = (signed_in("admin"), lead("Lena"))
    (_, _) = (open_ballot(lena), save_draft(lena, titled("Rounder?")))
    buttons = ["Send a reminder", "Close the ballot…"]

    admin.send(Server.people.set_role(id_of(admin, "Lena"), :member))
    expect not lena.open_tab("/").is_visible("Rounder?")
    tab = lena.open_tab("/ballots/1")
    expect not buttons.any(it => tab.is_visible(it))
    expect lena.send(Server.closing.close(1)) fails e and e.kind is :forbidden
    lena.send(casting(1, [1, 2, 3, 4]))

    admin.send(Server.people.set_role(id_of(admin, "Lena"), :lead))
    expect lena.open_tab("/").is_visible("Rounder?")
    tab.reload()
    expect buttons.all(it => tab.is_visible(it))
  })
}
