import calls { Seen }
import server/access_test { Customer }
import server/scenarios { anonymous }
import server/two_worlds
import ../share/design { Letter }
import ../share/plan { Sheet, first_plan }
import ./closing
import ./drafts
import ./helpers/accounts { id_of, joined, lead, signed_in }
import ./helpers/ballot_calls { casting, open_ballot, save_draft }
import ./helpers/samples { by_size, plan_with, titled }
import ./main { play }
import ./people

// This fails if a user can see or change what's another's, or use what's only for admins. It finds
// each export by itself.
test "each route keeps users apart" with scenarios {
  set_time_limit(5m)
  access_test.run(play, set_up_users, [
    :shared("/_calls/reset/* /_calls/ballots/* /_calls/results/* /_calls/rolls/*"),
    :shared_input("/_calls/voting/* /_calls/drafts/start_from", "number"),
  ])
}

// This plays a scene twice, changing only a secret, and fails if any route then sends an outsider
// something different.
test "only an admin can tell what a member's email address is" with scenarios {
  set_time_limit(5m)
  two_worlds.run(play, worlds => {
    (admin, bo, lena) = (signed_in("admin"), joined("bo"), lead("lena"))
    _ = worlds.secretly_either(
      owner: admin,
      outsiders: [bo, copy lena, anonymous()],
      () => admin.post_call(Server.people.invite("Ann", "ann@example.com", :member)),
      () => admin.post_call(Server.people.invite("Ann", "amy@example.com", :member)),
    )

    // The outsiders can't make up these calls' arguments.
    bo.send(casting(open_ballot(lena), [1, 2, 3, 4]))
    lena.send(Server.drafts.delete(lena.send(Server.drafts.start()), Seen.of(first_plan())))
  })
}

// This is called for each of two users, on one server. If the test can't make an export work, it
// prints a line to add here, and a release waits for that.
fn set_up_users(name: Str) -> Customer {
  (user, signed_out, admin) = (joined(name), joined("old-{name}"), signed_in("admin"))
  expect signed_out.post("/_calls/sign_out", "").status() == 204
  (designer, leaver) = (lead("designer-{name}"), lead("left-{name}"))
  leaver_id = id_of(admin, "left-{name}")
  for letter in Letter.all {
    var wanted = titled("For {name}")
    wanted.question.letter = letter
    _ = save_draft(designer, wanted)
  }

  // With fewer figures, the two users' shuffles could by chance draw nothing that's only one's.
  number = open_ballot(designer, plan_with(6), deadline: Clock.now() + 720h)
  user.send(casting(number, [1, 2, 3, 4, 5, 6, 7]))
  split = open_ballot(designer, by_size())
  for sheet in [Sheet.text, Sheet.display] { user.send(casting(split, [1, 2, 3, 4], sheet: sheet)) }

  earlier = open_ballot(designer)
  designer.send(Server.closing.close(earlier))
  _ = designer.send(Server.drafts.start_from(earlier))
  _ = save_draft(leaver, titled("For left-{name}"))
  Customer {
    people: [designer, user],
    staff: [copy admin],
    staff_only: ["/_calls/people/*"],
    refused: [(signed_out, "/_calls/account/me")],
    leavers: [(leaver, admin.new_call(Server.people.set_disabled(leaver_id, true)))],
  }
}
