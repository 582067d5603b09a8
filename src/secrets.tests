// Each of these plays a scene twice, changing only a secret. The outsiders then call every route,
// including any that's added later, and the test fails if one of their replies differs.
import calls { Edit }
import server/scenarios { TestClient, anonymous, checkpoint }
import server/two_worlds
import ../share/picture_metadata { plain_png }
import ./account { mailed_code, signed_in }
import ./directing
import ./main { play }
import ./people { id_of }
import ./pictures { upload }
import ./reset
import ./rows { Setup }
import ./sketches { Pin }
import ./studio { Scene, answer, new_round, on_team, open_round, opening, pin, village }

with scenarios

// two_worlds can't make up the arguments for a picture, an account's role or a mailed link, so each
// outsider makes those calls here.
fn call_the_rest(outsiders: [TestClient], wall: [Pin], owner_name: Str) {
  admin = signed_in("admin")
  owner_id = id_of(admin, owner_name)
  for i, outsider in outsiders {
    for sketch in wall { _ = outsider.post_call(upload(sketch, plain_png())) }
    _ = outsider.post_call(Server.people.set_role(owner_id, :member))

    since = checkpoint()
    admin.send(Server.people.invite("Guest", "guest{i}@example.com", :member))
    outsider.send(Server.reset.set_password(mailed_code("guest{i}", since), "a-password"))
  }
}

test "until closing, nothing tells a guesser, a teammate or an art director an intended role" {
  set_time_limit(5m)
  is_opened = each(false, true)
  two_worlds.run(
    play,
    worlds => {
      (director, id) = new_round()
      (ann, bo, cy) = (on_team("ann", "Art"), on_team("bo", "Art"), on_team("cy", "Audio"))
      (anns, bos) = (pin(ann, id, 1, "Guard"), pin(bo, id, 2, "Mage"))
      was = sketches.Intent { role: "Guard" }
      healer = sketches.Intent { role: "Healer", clues: "Herbs" }
      mage = sketches.Intent { role: "Mage", clues: "A wand" }
      outsiders = [copy bo, copy cy, copy director, anonymous()]
      _ = worlds.secretly_either(
        owner: ann,
        outsiders: outsiders,
        () => ann.post_call(Server.sketches.change_intent(anns, Edit.of(was, healer))),
        () => ann.post_call(Server.sketches.change_intent(anns, Edit.of(was, mage))),
      )

      // These would each find the role if they compared it with anything.
      without_healer = Setup { ..village(), roles: ["Guard", "Mage"] }
      _ = director.post_call(Server.directing.update(id, Edit.of(village(), without_healer)))
      _ = bo.post_call(Server.sketches.change_intent(anns, Edit.of(healer, mage)))
      if is_opened {
        director.send(opening(director, id))
        answer(cy, id, ["Healer", "Healer"])
      }

      call_the_rest(outsiders, [anns, bos], "ann")
    },
    except: ["POST /_calls/directing/close"],
  )
}

test "until closing, nothing tells an artist, a guesser or an art director what someone guessed" {
  set_time_limit(5m)
  two_worlds.run(
    play,
    worlds => {
      Scene { id, director, ann } = open_round()
      (cy, di) = (on_team("cy", "Audio"), on_team("di", "Audio"))
      answer(cy, id, ["Guard", "Mage"])
      first = cy.send(Server.sketches.wall(id))[0].pin
      outsiders = [ann, copy di, copy director, anonymous()]
      _ = worlds.secretly_either(
        owner: cy,
        outsiders: outsiders,
        () => cy.post_call(Server.guessing.choose(first, "Healer")),
        () => cy.post_call(Server.guessing.choose(first, "Thief")),
      )

      answer(di, id, ["Healer", "Mage"])
      call_the_rest(outsiders, [first], "cy")
    },
    except: ["POST /_calls/directing/close"],
  )
}

// An artist's teammates are told that their team has work on the wall, so Ann and Bo share a team.
test "until closing, nothing tells a member which artist drew a sketch" {
  set_time_limit(5m)
  is_opened = each(false, true)
  two_worlds.run(play, worlds => {
    (director, id) = new_round()
    (ann, bo) = (on_team("ann", "Art"), on_team("bo", "Art"))
    (cy, di) = (on_team("cy", "Audio"), on_team("di", "Art"))
    _ = pin(ann, id, 1, "Guard")
    pinning = Server.sketches.pin(id, 2, sketches.Intent { role: "Mage" })
    outsiders = [copy cy, di, anonymous()]
    _ = worlds.secretly_either(
      owner: ann,
      outsiders: outsiders,
      () => ann.post_call(pinning),
      () => bo.post_call(pinning),
    )

    if is_opened {
      director.send(opening(director, id))
      answer(cy, id, ["Healer", "Healer"])
    }

    wall = cy.send(Server.sketches.wall(id)).map(card => card.pin)
    call_the_rest(outsiders, wall, "ann")
  })
}

test "after closing, nothing tells an artist, a guesser or an art director who gave a reason" {
  set_time_limit(5m)
  two_worlds.run(play, worlds => {
    Scene { id, director, ann } = open_round()
    (cy, di, ed) = (on_team("cy", "Audio"), on_team("di", "QA"), on_team("ed", "Audio"))
    for guesser in [copy cy, copy di, copy ed] { answer(guesser, id, ["Mage", "Mage"]) }
    first = cy.send(Server.sketches.wall(id))[0].pin

    // Di's reason would come before or after the secret one, if they were in their authors' order.
    di.send(Server.guessing.explain(first, "The hood"))
    explaining = Server.guessing.explain(first, "The staff")
    outsiders = [ann, di, copy director, anonymous()]
    _ = worlds.secretly_either(
      owner: cy,
      outsiders: outsiders,
      () => cy.post_call(explaining),
      () => ed.post_call(explaining),
    )

    director.send(Server.directing.close(id))
    call_the_rest(outsiders, [first], "cy")
  })
}
