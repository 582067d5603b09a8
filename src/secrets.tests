// Each of these plays a scene twice, changing only a secret. The outsiders then call every route,
// including any that's added later, and the test fails if one of their replies differs.
import calls { Edit }
import server/scenarios { anonymous }
import server/two_worlds
import ./directing
import ./main { play }
import ./picture_metadata { plain_png }
import ./pictures { upload }
import ./rows { Setup }
import ./studio { Scene, answer, new_round, on_team, open_round, opening, pin, village }

with scenarios

test "until closing, nothing tells a guesser, a teammate or an art director an intended role" {
  set_time_limit(5m)
  is_opened = each(false, true)
  two_worlds.run(
    play,
    worlds => {
      (director, id) = new_round()
      (ann, bo, cy) = (on_team("ann", "Art"), on_team("bo", "Art"), on_team("cy", "Audio"))
      (anns, _) = (pin(ann, id, 1, "Guard"), pin(bo, id, 2, "Mage"))
      was = sketches.Intent { role: "Guard" }
      healer = sketches.Intent { role: "Healer", clues: "Herbs" }
      mage = sketches.Intent { role: "Mage", clues: "A wand" }
      _ = worlds.secretly_either(
        owner: ann,
        outsiders: [copy bo, copy cy, copy director, anonymous()],
        () => ann.post_call(Server.sketches.change_intent(anns, Edit.of(was, healer))),
        () => ann.post_call(Server.sketches.change_intent(anns, Edit.of(was, mage))),
      )

      // These would each find the role if they compared it with anything.
      without_healer = Setup { ..village(), roles: ["Guard", "Mage"] }
      _ = director.post_call(Server.directing.update(id, Edit.of(village(), without_healer)))
      _ = bo.post_call(Server.sketches.change_intent(anns, Edit.of(healer, mage)))
      _ = bo.post_call(upload(anns, plain_png()))
      if is_opened {
        director.send(opening(director, id))
        answer(cy, id, ["Healer", "Healer"])
      }
    },
    except: ["POST /_calls/directing/close"],
  )
}

test "until closing, nothing tells an artist, a guesser or an art director what someone guessed" {
  set_time_limit(5m)
  two_worlds.run(
    play,
    worlds => {
      Scene { id, director, ann } = open_round()
      (cy, di) = (on_team("cy", "Audio"), on_team("di", "Audio"))
      answer(cy, id, ["Guard", "Mage"])
      first = cy.send(Server.sketches.wall(id))[0].pin
      _ = worlds.secretly_either(
        owner: cy,
        outsiders: [copy ann, copy di, director, anonymous()],
        () => cy.post_call(Server.guessing.choose(first, "Healer")),
        () => cy.post_call(Server.guessing.choose(first, "Thief")),
      )

      answer(di, id, ["Healer", "Mage"])
      _ = ann.post_call(upload(first, plain_png()))
    },
    except: ["POST /_calls/directing/close"],
  )
}
