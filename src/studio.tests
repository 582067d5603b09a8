// What the scenes share: a small studio, and the steps of a round.
import calls { ExportCall, Seen }
import server/scenarios { TestClient }
import ./account { joined, signed_in }
import ./directing
import ./guessing
import ./rows { Number, RoleName, Setup, TeamName, Thresholds }
import ./sketches { Intent, Pin }
import ./teams

pub fn on_team(name: Str, team: TeamName) -> TestClient {
  person = joined(name)
  person.send(Server.teams.choose(team))
  person
}

pub fn village() -> Setup {
  Setup {
    title: "Village",
    roles: ["Guard", "Healer", "Mage", "Merchant", "Thief"],
    thresholds: Thresholds { times: 2, magnet_roles: 2 },
  }
}

// Returns the art director, and the id of a round that's ready for pinning.
pub fn new_round() -> (TestClient, Text) {
  director = signed_in("admin")
  id = director.send(Server.directing.create(village()))
  (director, id)
}

pub fn pin(artist: TestClient, round_id: Str, number: Number, role: RoleName) -> Pin {
  artist.send(Server.sketches.pin(round_id, number, Intent { role }))
  wall = artist.send(Server.sketches.wall(round_id))
  (wall.first_where(card => card.pin.number == number) else panic("it was just pinned")).pin
}

pub fn opening(director: TestClient, round_id: Str) -> ExportCall<()> {
  pins = director.send(Server.sketches.wall(round_id)).map(card => card.pin)
  Server.directing.open(round_id, Seen.of(pins))
}

// A round that's open for guessing. Ann of the art team drew 1 as a healer and 2 as a mage.
pub data OpenRound { id: Text, director: TestClient, ann: TestClient }

pub fn open_round() -> OpenRound {
  ((director, id), ann) = (new_round(), on_team("ann", "Art"))
  _ = (pin(ann, id, 1, "Healer"), pin(ann, id, 2, "Mage"))
  director.send(opening(director, id))
  OpenRound { id, director, ann }
}

pub fn choosing(guesser: TestClient, round_id: Str, place: Int, role: RoleName) -> ExportCall<()> {
  Server.guessing.choose(guesser.send(Server.sketches.wall(round_id))[place].pin, role)
}

// Gives the roles to the round's sketches, from the lowest number up.
pub fn answer(guesser: TestClient, round_id: Str, roles: [RoleName]) {
  wall = guesser.send(Server.sketches.wall(round_id))
  for place, role in roles { guesser.send(Server.guessing.choose(wall[place].pin, role)) }
}

// Returns what the person is told, or "" if the call isn't refused.
pub fn refusal<T: Owned>(client: TestClient, call: ExportCall<T>) -> Text {
  _ = client.send(call) catch error { return error.message }
  ""
}
