// What the scenes about redraws share. Ann and Bo are on Characters, and the others are on QA.
import calls { Edit, ExportCall, Seen }
import server/scenarios { TestClient }
import ./account { signed_in }
import ./directing { Stakes }
import ./rounds
import ./rows { Number, RoleList, RoleName, Setup, Thresholds, Title }
import ./sketches { Intent, Pin }
import ./studio { answer, on_team, opening, pin }

pub data Passes { first: Text, second: Text, director: TestClient, ann: TestClient, bo: TestClient }

pub fn pass(title: Title, roles: RoleList = ["Guard", "Healer", "Mage"]) -> Setup {
  Setup { title, roles, thresholds: Thresholds { times: 2 } }
}

// The second pass has nothing pinned. The first is closed, and Ivy answered only its number 1.
//
//                       Guard  Healer  Mage
//     1  Healer (Ann)     0      1      4
//     2  Mage (Bo)        0      3      2
//     3  Guard (Ann)      4      0      1
pub fn before_pinning() -> Passes {
  director = signed_in("admin")
  (ann, bo) = (on_team("Ann", "Characters"), on_team("Bo", "Characters"))
  first = director.send(Server.directing.create(none, pass("Pass 1")))
  _ = ann.send(Server.sketches.pin(first, 1, Intent { role: "Healer", clues: "Satchel" }))
  _ = (pin(bo, first, 2, "Mage"), pin(ann, first, 3, "Guard"))
  director.send(opening(director, first))

  sheets: List<(Text, List<RoleName>)> = [
    ("Cy", ["Mage", "Healer", "Guard"]),
    ("Di", ["Mage", "Healer", "Guard"]),
    ("Ed", ["Mage", "Healer", "Guard"]),
    ("Flo", ["Mage", "Mage", "Guard"]),
    ("Gus", ["Healer", "Mage", "Mage"]),
    ("Ivy", ["Healer"]),
  ]
  for (name, roles) in sheets { answer(on_team(name, "QA"), first, roles) }
  director.send(Server.directing.close(first))
  second = director.send(Server.directing.create(first, pass("Pass 2")))
  Passes { first, second, director, ann, bo }
}

pub fn redrawing(round_id: Str, number: Number, role: RoleName, of: Number) -> ExportCall<Pin> {
  Server.sketches.pin(round_id, number, Intent { role, redraw_of: of })
}

// The second pass has Ann's 5, 7 and 8, and Bo's 6.
pub fn with_redraws() -> Passes {
  passes = before_pinning()
  _ = passes.ann.send(redrawing(passes.second, 5, "Guard", 3))
  _ = passes.bo.send(redrawing(passes.second, 6, "Mage", 2))
  _ = passes.ann.send(redrawing(passes.second, 7, "Healer", 1))
  _ = passes.ann.send(redrawing(passes.second, 8, "Healer", 1))
  passes
}

pub fn editing(artist: TestClient, round_id: Str, number: Number, to: Intent) -> ExportCall<Intent> {
  wall = artist.send(Server.sketches.wall(round_id))
  card = wall.first_where(it => it.pin.number == number) else panic("it's pinned")
  Server.sketches.change_intent(card.pin, Edit.of(card.intent else panic("it's theirs"), to))
}

pub fn Passes.delete(self, round_id: Str) {
  round = @director.send(Server.rounds.one(round_id))
  stakes = Stakes { stage: round.stage, is_followed: round.is_followed }
  @director.send(Server.directing.delete(round_id, Seen.of(stakes)))
}
