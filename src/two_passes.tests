// A round and its next pass, for the scenes about redraws to start from. Their steps are in
// studio.tests. Ann and Bo are on Characters, and the guessers are on QA.
import server/scenarios { TestClient }
import ../share/picture_metadata { plain_png }
import ./account { signed_in }
import ./pictures { upload }
import ./rows { RoleList, Setup, Thresholds, Title }
import ./studio {
  answer, close_guessing, new_round, next_pass, on_team, open_guessing, pin, play_out, redrawing,
  sheet,
}

pub data Passes { first: Text, second: Text, director: TestClient, ann: TestClient, bo: TestClient }

pub fn pass(title: Title, roles: RoleList = ["Guard", "Healer", "Mage"]) -> Setup {
  Setup { title, roles, thresholds: Thresholds { times: 2 } }
}

// The first pass is closed, and flags Ann's 1 with Bo's 2. Ivy answered only its number 1. The
// second has nothing pinned.
//
//                       Guard  Healer  Mage
//     1  Healer (Ann)     0      1      4
//     2  Mage (Bo)        0      3      2
//     3  Guard (Ann)      4      0      1
pub fn pair_by_two_artists() -> Passes {
  (director, first) = new_round(pass("Pass 1"))
  (ann, bo) = (on_team("Ann", "Characters"), on_team("Bo", "Characters"))
  _ = pin(ann, first, 1, "Healer", clues: "Satchel")
  _ = (pin(bo, first, 2, "Mage"), pin(ann, first, 3, "Guard"))
  play_out(director, first, [
    sheet("Cy", ["Mage", "Healer", "Guard"]),
    sheet("Di", ["Mage", "Healer", "Guard"]),
    sheet("Ed", ["Mage", "Healer", "Guard"]),
    sheet("Flo", ["Mage", "Mage", "Guard"]),
    sheet("Gus", ["Healer", "Mage", "Mage"]),
    sheet("Ivy", ["Healer"]),
  ])

  second = next_pass(director, first, pass("Pass 2"))
  Passes { first, second, director, ann, bo }
}

// The first pass is closed, and flags Ann's 1, which has a picture, with her 2. Cy is on Characters
// too. The second has nothing pinned.
//
//                       Guard  Healer  Mage  Thief
//     1  Healer (Ann)     0      1      4      0
//     2  Mage (Ann)       1      2      2      0
//     3  Guard (Ann)      4      0      1      0
//     4  Thief (Bo)       3      0      0      2
//     5  Guard (Cy)       3      1      0      1
pub fn pair_by_one_artist() -> Passes {
  roles: RoleList = ["Guard", "Healer", "Mage", "Thief"]
  (director, first) = new_round(pass("Pass 1", roles))
  (ann, bo) = (on_team("Ann", "Characters"), on_team("Bo", "Characters"))
  healer = pin(ann, first, 1, "Healer", clues: "Satchel")
  ann.send(upload(healer, plain_png()))
  _ = (pin(ann, first, 2, "Mage"), pin(ann, first, 3, "Guard"), pin(bo, first, 4, "Thief"))
  _ = pin(on_team("Cy", "Characters"), first, 5, "Guard")
  play_out(director, first, [
    sheet("Di", ["Healer", "Guard", "Guard", "Guard", "Guard"]),
    sheet("Ed", ["Mage", "Healer", "Guard", "Guard", "Guard"]),
    sheet("Flo", ["Mage", "Healer", "Guard", "Guard", "Guard"]),
    sheet("Gus", ["Mage", "Mage", "Guard", "Thief", "Healer"]),
    sheet("Hal", ["Mage", "Mage", "Mage", "Thief", "Thief"]),
  ])

  second = next_pass(director, first, pass("Pass 2", roles))
  Passes { first, second, director, ann, bo }
}

// Goes on from `pair_by_two_artists`. The second pass has Ann's 5, 7 and 8, and Bo's 6.
pub fn with_redraws() -> Passes {
  passes = pair_by_two_artists()
  _ = passes.ann.send(redrawing(passes.second, 5, "Guard", 3))
  _ = passes.bo.send(redrawing(passes.second, 6, "Mage", 2))
  _ = passes.ann.send(redrawing(passes.second, 7, "Healer", 1))
  _ = passes.ann.send(redrawing(passes.second, 8, "Healer", 1))
  passes
}

// Opens the second pass of `with_redraws`, whose sketches then get these guesses.
//
//                       Guard  Healer  Mage
//     5  Guard, of 3      3      0      2
//     6  Mage, of 2       1      1      3
//     7  Healer, of 1     0      4      1
//     8  Healer, of 1     0      1      4
pub fn answer_second(passes: Passes) {
  Passes { second, director, .. } = passes
  open_guessing(director, second)
  answer(signed_in("Cy"), second, ["Guard", "Mage", "Healer", "Mage"])
  answer(signed_in("Di"), second, ["Guard", "Mage", "Healer", "Mage"])
  answer(signed_in("Ed"), second, ["Mage", "Healer", "Mage", "Mage"])
  answer(on_team("Hal", "QA"), second, ["Guard", "Mage", "Healer", "Healer"])
  answer(signed_in("Ivy"), second, ["Mage", "Guard", "Healer", "Mage"])
}

// Goes on from `answer_second`.
pub fn both_closed() -> Passes {
  passes = with_redraws()
  answer_second(passes)
  close_guessing(passes.director, passes.second)
  passes
}
