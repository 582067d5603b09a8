import calls { Edit }
import server/access_test { Customer }
import server/scenarios { TestClient, anonymous }
import server/two_worlds
import ../share/picture_metadata { plain_png }
import ./account { joined, signed_in }
import ./directing
import ./guessing
import ./main { play }
import ./people { invited }
import ./pictures { upload }
import ./rows { Remark }
import ./studio { new_round, next_pass, on_team, open_guessing, opening, pin, play_out, village }
import ./teams
import ./sketches { IntentAndMark }

// This fails if a user can see or change what's another's, or use what's only for staff. It finds
// each export by itself. What the whole studio is meant to share is listed here.
test "each route keeps users apart" with scenarios {
  set_time_limit(5m)
  access_test.run(play, set_up_users, [
    :shared("/_calls/account/join"),
    :shared("/_calls/passes/compare"),
    :shared("/_calls/reset/*"),
    :shared("/_calls/results/of"),
    :shared("/_calls/rounds/*"),
    :shared("/_calls/teams/list"),
    :shared("/pictures/*"),
    :shared_input("/_calls/sketches/*", "round_id"),
    :shared_input("/_calls/redraws/originals", "round_id"),
    :shared_input("/_calls/reminders/mine", "round_id"),
    :shared_input("/_calls/guessing/*", "round_id"),
    :shared_input("/_calls/guessing/*", "id"),
  ])
}

// The test above lets a `:shared` route send anything. This one plays a scene twice, changing only
// a secret, and fails if any route then sends an outsider something different.
test "only an art director can tell what a member's email address is" with scenarios {
  set_time_limit(5m)
  two_worlds.run(play, worlds => {
    (admin, (bo, bo_id)) = (signed_in("admin"), invited("bo"))
    (_, round_id) = new_round()
    sketch = pin(on_team("cy", "Art"), round_id, 1, "Healer")
    _ = worlds.secretly_either(
      owner: admin,
      outsiders: [bo, anonymous()],
      () => admin.post_call(Server.people.invite("Ann", "ann@example.com", :member)),
      () => admin.post_call(Server.people.invite("Ann", "amy@example.com", :member)),
    )

    // The test can't make up the arguments for these.
    _ = bo.post_call(Server.people.set_role(bo_id, :director))
    _ = bo.post_call(opening(bo, round_id))
    _ = bo.post_call(Server.directing.close(round_id))
    _ = bo.post_call(upload(sketch, plain_png()))
  })
}

// List what a lower role may use after `except`, so that a route that's added later is refused too.
const only_for_admins = """
  /_calls/people/* except /_calls/people/list /_calls/people/invite /_calls/people/withdraw
  /_calls/people/set_disabled
  """

// This is called for each of two users, on one server. If the test can't make an export work, it
// prints a line to add here, and a release waits for that.
fn set_up_users(name: Str) -> Customer {
  (user, signed_out, admin) = (joined(name), joined("old-{name}"), signed_in("admin"))
  expect signed_out.post("/_calls/sign_out", "").status() == 204
  ((clerk, _), (leaver, leaver_id)) =
    (invited("clerk-{name}", :director), invited("left-{name}", :director))
  pin_and_guess(user, admin, name)
  redraw(user, admin)
  Customer {
    people: [user],
    staff: [copy admin, copy clerk],  // They may see every user's data.
    staff_only: ["/_calls/people/*", "/_calls/directing/*", "/_calls/teams/correct"],
    refused: [(signed_out, "/_calls/account/me"), (clerk, only_for_admins)],
    leavers: [(leaver, admin.new_call(Server.people.set_disabled(leaver_id, true)))],
  }
}

// Gives the user an intent in one round and a guess in another, each with their name in it.
fn pin_and_guess(user: TestClient, director: TestClient, name: Str) {
  secret = Remark.of("{name}'s secret") else panic("that's short enough")
  user.send(Server.teams.choose("Art"))
  own = pin(user, new_round().1, 1, "Healer")
  first_try =
    Edit.of(IntentAndMark { role: "Healer" }, IntentAndMark { role: "Healer", clues: secret })
  _ = user.send(Server.sketches.change_intent(own, first_try))
  user.send(upload(own, plain_png()))

  ((_, id), artist) = (new_round(), on_team("artist-{name}", "Props"))
  (first, _) = (pin(artist, id, 1, "Guard"), pin(artist, id, 2, "Thief"))
  open_guessing(director, id)
  user.send(Server.guessing.choose(first, "Mage"))
  user.send(Server.guessing.explain(first, secret))
}

// Gives the user a marked sketch, in a round that follows another.
fn redraw(user: TestClient, director: TestClient) {
  (_, first) = new_round()
  _ = (pin(user, first, 1, "Healer"), pin(user, first, 2, "Healer"))
  play_out(director, first, [])

  second = next_pass(director, first, village())
  marked = IntentAndMark { role: "Healer", redraw_of: 1 }
  own = user.send(Server.sketches.pin(second, 3, marked))
  _ = user.send(Server.sketches.change_intent(own, Edit.of(marked, IntentAndMark {
    ..marked,
    redraw_of: 2,
  })))
}
