// Each of these plays a scene twice, changing only a secret. The outsiders then call every route,
// including any that's added later, and the test fails if one of their replies differs.
import calls { Edit }
import server/scenarios { Reply, TestClient, anonymous, checkpoint }
import server/two_worlds
import ../share/picture_metadata { plain_png }
import ./account { mailed_code, signed_in }
import ./directing
import ./main { play }
import ./passes
import ./people { id_of }
import ./pictures { upload }
import ./portfolio
import ./redraws
import ./reminders
import ./reset
import ./results
import ./rounds
import ./rows { Number, RoleName, Setup }
import ./sketches { IntentAndMark, Pin }
import ./studio {
  Scene, answer, close_guessing, new_round, on_team, open_guessing, open_round, pin, redrawing,
  village,
}
import ./two_passes { Passes, pair_by_two_artists }

with scenarios

// two_worlds can't make up the arguments for a picture, an account's role or a mailed link, so each
// outsider makes those calls here.
fn call_the_rest(outsiders: [TestClient], wall: [Pin], owner_name: Str) {
  admin = signed_in("admin")
  owner_id = id_of(admin, owner_name)
  for i, outsider in outsiders {
    for sketch in wall { _ = outsider.post_call(upload(sketch, plain_png())) }
    _ = outsider.post_call(Server.people.set_role(owner_id, :member))

    since = checkpoint()
    admin.send(Server.people.invite("Guest", "guest{i}@example.com", :member))
    outsider.send(Server.reset.set_password(mailed_code("guest{i}", since), "a-password"))
  }
}

test "until closing, nothing tells a guesser, a teammate or an art director an intended role" {
  set_time_limit(5m)
  is_opened = each(false, true)
  two_worlds.run(
    play,
    worlds => {
      (director, id) = new_round()
      (ann, bo, cy) = (on_team("ann", "Art"), on_team("bo", "Art"), on_team("cy", "Audio"))
      (anns, bos) = (pin(ann, id, 1, "Guard"), pin(bo, id, 2, "Mage"))
      was = IntentAndMark { role: "Guard" }
      healer = IntentAndMark { role: "Healer", clues: "Herbs" }
      mage = IntentAndMark { role: "Mage", clues: "A wand" }
      outsiders = [copy bo, copy cy, copy director, anonymous()]
      _ = worlds.secretly_either(
        owner: ann,
        outsiders: outsiders,
        () => ann.post_call(Server.sketches.change_intent(anns, Edit.of(was, healer))),
        () => ann.post_call(Server.sketches.change_intent(anns, Edit.of(was, mage))),
      )

      // These would each find the role if they compared it with anything.
      without_healer = Setup { ..village(), roles: ["Guard", "Mage"] }
      _ = director.post_call(Server.directing.update(id, Edit.of(village(), without_healer)))
      _ = bo.post_call(Server.sketches.change_intent(anns, Edit.of(healer, mage)))
      if is_opened {
        open_guessing(director, id)
        answer(cy, id, ["Healer", "Healer"])
      }

      call_the_rest(outsiders, [anns, bos], "ann")
    },
    except: ["POST /_calls/directing/close"],
  )
}

test "until closing, nothing in either round tells anyone else that a sketch is a redraw" {
  set_time_limit(5m)
  is_opened = each(false, true)
  two_worlds.run(
    play,
    worlds => {
      Passes { first, second, director, ann, bo } = pair_by_two_artists()
      cy = signed_in("Cy")
      _ = bo.send(redrawing(second, 6, "Mage", 2))
      outsiders = [bo, copy cy, copy director, anonymous()]
      _ = worlds.secretly_either(
        owner: ann,
        outsiders: outsiders,
        () => pin_three(ann, second, true),
        () => pin_three(ann, second, false),
      )

      ann.send(upload(ann.send(Server.sketches.wall(second))[0].pin, plain_png()))
      picture_id = cy.send(Server.sketches.wall(second))[0].picture_id else panic("it was sent")
      if is_opened {
        open_guessing(director, second)
        answer(cy, second, ["Guard", "Mage", "Healer", "Mage"])
      }

      for outsider in outsiders { look_at(outsider, [copy first, copy second], picture_id) }
      call_the_rest(outsiders, cy.send(Server.sketches.wall(second)).map(card => card.pin), "Ann")
    },
    except: ["POST /_calls/directing/close"],
  )
}

fn pin_three(ann: TestClient, round_id: Str, are_marked: Bool) -> Reply {
  redrawn: List<(Number, RoleName, Number)> = [(5, "Guard", 3), (7, "Healer", 1), (8, "Healer", 1)]
  replies = redrawn.map(((number, role, original)) => {
    intent = IntentAndMark { role, redraw_of: if are_marked { some(original) } else { none } }

    ann.post_call(Server.sketches.pin(round_id, number, intent))
  })

  expect replies.all(reply => reply.status() == 200)
  copy replies[2]
}

// These are the calls of each round's screen and of "My sketches".
fn look_at(outsider: TestClient, round_ids: [Text], picture_id: Str) {
  _ = outsider.post_call(Server.portfolio.mine())
  for id in round_ids {
    _ = outsider.post_call(Server.rounds.one(id))
    _ = outsider.post_call(Server.sketches.wall(id))
    _ = outsider.post_call(Server.redraws.originals(id))
    _ = outsider.post_call(Server.reminders.mine(id))
    _ = outsider.post_call(Server.results.of(id))
    _ = outsider.post_call(Server.passes.compare(id))
    _ = outsider.get("/pictures/{id}/{picture_id}")
  }
}

test "until closing, nothing tells an artist, a guesser or an art director what someone guessed" {
  set_time_limit(5m)
  two_worlds.run(
    play,
    worlds => {
      Scene { id, director, ann } = open_round()
      (cy, di) = (on_team("cy", "Audio"), on_team("di", "Audio"))
      answer(cy, id, ["Guard", "Mage"])
      first = cy.send(Server.sketches.wall(id))[0].pin
      outsiders = [ann, copy di, copy director, anonymous()]
      _ = worlds.secretly_either(
        owner: cy,
        outsiders: outsiders,
        () => cy.post_call(Server.guessing.choose(first, "Healer")),
        () => cy.post_call(Server.guessing.choose(first, "Thief")),
      )

      answer(di, id, ["Healer", "Mage"])
      call_the_rest(outsiders, [first], "cy")
    },
    except: ["POST /_calls/directing/close"],
  )
}

// An artist's teammates are told that their team has work on the wall, so Ann and Bo share a team.
test "until closing, nothing tells a member which artist drew a sketch" {
  set_time_limit(5m)
  is_opened = each(false, true)
  two_worlds.run(play, worlds => {
    (director, id) = new_round()
    (ann, bo) = (on_team("ann", "Art"), on_team("bo", "Art"))
    (cy, di) = (on_team("cy", "Audio"), on_team("di", "Art"))
    _ = pin(ann, id, 1, "Guard")
    pinning = Server.sketches.pin(id, 2, IntentAndMark { role: "Mage" })
    outsiders = [copy cy, di, anonymous()]
    _ = worlds.secretly_either(
      owner: ann,
      outsiders: outsiders,
      () => ann.post_call(pinning),
      () => bo.post_call(pinning),
    )

    if is_opened {
      open_guessing(director, id)
      answer(cy, id, ["Healer", "Healer"])
    }

    wall = cy.send(Server.sketches.wall(id)).map(card => card.pin)
    call_the_rest(outsiders, wall, "ann")
  })
}

test "after closing, nothing tells an artist, a guesser or an art director who gave a reason" {
  set_time_limit(5m)
  two_worlds.run(play, worlds => {
    Scene { id, director, ann } = open_round()
    (cy, di, ed) = (on_team("cy", "Audio"), on_team("di", "QA"), on_team("ed", "Audio"))
    for guesser in [copy cy, copy di, copy ed] { answer(guesser, id, ["Mage", "Mage"]) }
    first = cy.send(Server.sketches.wall(id))[0].pin

    // Di's reason would come before or after the secret one, if they were in their authors' order.
    di.send(Server.guessing.explain(first, "The hood"))
    explaining = Server.guessing.explain(first, "The staff")
    outsiders = [ann, di, copy director, anonymous()]
    _ = worlds.secretly_either(
      owner: cy,
      outsiders: outsiders,
      () => cy.post_call(explaining),
      () => ed.post_call(explaining),
    )

    close_guessing(director, id)
    call_the_rest(outsiders, [first], "cy")
  })
}
