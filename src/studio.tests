// What the scenes share: a small studio, and the steps of a round.
import calls { ExportCall, Seen }
import server/scenarios { TestClient }
import ./account { joined, signed_in }
import ./directing
import ./guessing
import ./rows { Number, Remark, RoleName, Setup, TeamName, Thresholds }
import ./sketches { Intent, Pin }
import ./teams

pub fn on_team(name: Str, team: TeamName) -> TestClient {
  person = joined(name)
  person.send(Server.teams.choose(team))
  person
}

pub fn village() -> Setup {
  Setup {
    title: "Village",
    roles: ["Guard", "Healer", "Mage", "Merchant", "Thief"],
    thresholds: Thresholds { times: 2, magnet_roles: 2 },
  }
}

// Returns the art director, and the id of a round that's ready for pinning.
pub fn new_round() -> (TestClient, Text) {
  director = signed_in("admin")
  id = director.send(Server.directing.create(none, village()))
  (director, id)
}

pub fn pin(artist: TestClient, round_id: Str, number: Number, role: RoleName) -> Pin {
  artist.send(Server.sketches.pin(round_id, number, Intent { role }))
}

pub fn opening(director: TestClient, round_id: Str) -> ExportCall<()> {
  pins = director.send(Server.sketches.wall(round_id)).map(card => card.pin)
  Server.directing.open(round_id, Seen.of(pins))
}

pub data Scene { id: Text, director: TestClient, ann: TestClient }

// A round that's open for guessing. Ann of the art team drew 1 as a healer and 2 as a mage.
pub fn open_round() -> Scene {
  ((director, id), ann) = (new_round(), on_team("ann", "Art"))
  _ = (pin(ann, id, 1, "Healer"), pin(ann, id, 2, "Mage"))
  director.send(opening(director, id))
  Scene { id, director, ann }
}

pub fn choosing(guesser: TestClient, round_id: Str, place: Int, role: RoleName) -> ExportCall<()> {
  Server.guessing.choose(guesser.send(Server.sketches.wall(round_id))[place].pin, role)
}

// Gives the roles to the round's sketches, from the lowest number up.
pub fn answer(guesser: TestClient, round_id: Str, roles: [RoleName]) {
  wall = guesser.send(Server.sketches.wall(round_id))
  for place, role in roles { guesser.send(Server.guessing.choose(wall[place].pin, role)) }
}

// A closed round that four people finished and a fifth only began. Their guesses add up to:
//
//                       Guard  Healer  Mage  Merchant  Thief
//     1  Healer (Ann)     0      1      3       0        0
//     2  Mage (Ann)       0      2      2       0        0
//     4  Guard (Bo)       3      0      0       0        1
//     7  Thief (Bo)       0      0      2       1        1
//     8  Healer (Bo)      0      3      1       0        0
pub fn closed_round() -> Scene {
  ((director, id), ann, bo) = (new_round(), on_team("ann", "Art"), on_team("bo", "Art"))
  first = ann.send(Server.sketches.pin(id, 1, Intent { role: "Healer", clues: "Herb satchel" }))
  _ = (
    pin(ann, id, 2, "Mage"),
    pin(bo, id, 4, "Guard"),
    pin(bo, id, 7, "Thief"),
    pin(bo, id, 8, "Healer"),
  )
  director.send(opening(director, id))

  sheets: List<(Text, Remark, List<RoleName>)> = [
    ("cy", "The staff", ["Mage", "Healer", "Guard", "Mage", "Healer"]),
    ("di", "A pointed hood", ["Mage", "Healer", "Guard", "Mage", "Healer"]),
    ("ed", "", ["Mage", "Mage", "Guard", "Merchant", "Healer"]),
    ("flo", "Kind face", ["Healer", "Mage", "Thief", "Thief", "Mage"]),
    ("gus", "Never finished", ["Mage", "Healer", "Mage", "Mage"]),
  ]
  for (name, reason, roles) in sheets {
    guesser = on_team(name, "Audio")
    answer(guesser, id, roles)
    guesser.send(Server.guessing.explain(first, reason))
  }

  director.send(Server.directing.close(id))
  Scene { id, director, ann }
}

// Returns what the person is told, or "" if the call isn't refused.
pub fn refusal<T: Owned>(client: TestClient, call: ExportCall<T>) -> Text {
  _ = client.send(call) catch error { return error.message }
  ""
}
