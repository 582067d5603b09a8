// What the scenes about redraws share. Ann and Bo are on Characters, and the others are on QA.
import calls
import server/scenarios { TestClient }
import ../share/picture_metadata { plain_png }
import ./account { signed_in }
import ./directing
import ./pictures { upload }
import ./rows { RoleList, RoleName, Setup, Thresholds, Title }
import ./sketches { Intent }
import ./studio { answer, close_guessing, on_team, open_guessing, pin, redrawing }

pub data Passes { first: Text, second: Text, director: TestClient, ann: TestClient, bo: TestClient }

pub fn pass(title: Title, roles: RoleList = ["Guard", "Healer", "Mage"]) -> Setup {
  Setup { title, roles, thresholds: Thresholds { times: 2 } }
}

// The second pass has nothing pinned. The first is closed, and Ivy answered only its number 1.
//
//                       Guard  Healer  Mage
//     1  Healer (Ann)     0      1      4
//     2  Mage (Bo)        0      3      2
//     3  Guard (Ann)      4      0      1
pub fn before_pinning() -> Passes {
  director = signed_in("admin")
  (ann, bo) = (on_team("Ann", "Characters"), on_team("Bo", "Characters"))
  first = director.send(Server.directing.create(none, pass("Pass 1")))
  _ = ann.send(Server.sketches.pin(first, 1, Intent { role: "Healer", clues: "Satchel" }))
  _ = (pin(bo, first, 2, "Mage"), pin(ann, first, 3, "Guard"))
  open_guessing(director, first)

  sheets: List<(Text, List<RoleName>)> = [
    ("Cy", ["Mage", "Healer", "Guard"]),
    ("Di", ["Mage", "Healer", "Guard"]),
    ("Ed", ["Mage", "Healer", "Guard"]),
    ("Flo", ["Mage", "Mage", "Guard"]),
    ("Gus", ["Healer", "Mage", "Mage"]),
    ("Ivy", ["Healer"]),
  ]
  for (name, roles) in sheets { answer(on_team(name, "QA"), first, roles) }
  close_guessing(director, first)
  second = director.send(Server.directing.create(first, pass("Pass 2")))
  Passes { first, second, director, ann, bo }
}

// Another start, with Cy on Characters too. The second pass has nothing pinned.
//
//                       Guard  Healer  Mage  Thief
//     1  Healer (Ann)     0      1      4      0
//     2  Mage (Ann)       1      2      2      0
//     3  Guard (Ann)      4      0      1      0
//     4  Thief (Bo)       3      0      0      2
//     5  Guard (Cy)       3      1      0      1
pub fn five_sketches() -> Passes {
  director = signed_in("admin")
  (ann, bo) = (on_team("Ann", "Characters"), on_team("Bo", "Characters"))
  roles: RoleList = ["Guard", "Healer", "Mage", "Thief"]
  first = director.send(Server.directing.create(none, pass("Pass 1", roles)))
  healer = ann.send(Server.sketches.pin(first, 1, Intent { role: "Healer", clues: "Satchel" }))
  ann.send(upload(healer, plain_png()))
  _ = (pin(ann, first, 2, "Mage"), pin(ann, first, 3, "Guard"), pin(bo, first, 4, "Thief"))
  _ = pin(on_team("Cy", "Characters"), first, 5, "Guard")
  open_guessing(director, first)

  sheets: List<(Text, List<RoleName>)> = [
    ("Di", ["Healer", "Guard", "Guard", "Guard", "Guard"]),
    ("Ed", ["Mage", "Healer", "Guard", "Guard", "Guard"]),
    ("Flo", ["Mage", "Healer", "Guard", "Guard", "Guard"]),
    ("Gus", ["Mage", "Mage", "Guard", "Thief", "Healer"]),
    ("Hal", ["Mage", "Mage", "Mage", "Thief", "Thief"]),
  ]
  for (name, given) in sheets { answer(on_team(name, "QA"), first, given) }
  close_guessing(director, first)
  second = director.send(Server.directing.create(first, pass("Pass 2", roles)))
  Passes { first, second, director, ann, bo }
}

// The second pass has Ann's 5, 7 and 8, and Bo's 6.
pub fn with_redraws() -> Passes {
  passes = before_pinning()
  _ = passes.ann.send(redrawing(passes.second, 5, "Guard", 3))
  _ = passes.bo.send(redrawing(passes.second, 6, "Mage", 2))
  _ = passes.ann.send(redrawing(passes.second, 7, "Healer", 1))
  _ = passes.ann.send(redrawing(passes.second, 8, "Healer", 1))
  passes
}

// Opens the second pass, whose sketches then get these guesses.
//
//                       Guard  Healer  Mage
//     5  Guard, of 3      3      0      2
//     6  Mage, of 2       1      1      3
//     7  Healer, of 1     0      4      1
//     8  Healer, of 1     0      1      4
pub fn answer_second(passes: Passes) {
  Passes { second, director, .. } = passes
  open_guessing(director, second)
  answer(signed_in("Cy"), second, ["Guard", "Mage", "Healer", "Mage"])
  answer(signed_in("Di"), second, ["Guard", "Mage", "Healer", "Mage"])
  answer(signed_in("Ed"), second, ["Mage", "Healer", "Mage", "Mage"])
  answer(on_team("Hal", "QA"), second, ["Guard", "Mage", "Healer", "Healer"])
  answer(signed_in("Ivy"), second, ["Mage", "Guard", "Healer", "Mage"])
}

pub fn both_closed() -> Passes {
  passes = with_redraws()
  answer_second(passes)
  close_guessing(passes.director, passes.second)
  passes
}
