// What the scenes share. Each step takes whoever does it first, and works on any round. One that's
// named like `opening` only makes the call, for a test to race it or to see it refused.
import calls { Edit, ExportCall, Seen }
import test_tabs { BrowserTab, css }
import server/scenarios { TestClient }
import ./account { joined, signed_in }
import ./directing { Stakes }
import ./guessing
import ./people { id_of, person_named }
import ./results { Results }
import ./rounds
import ./rows { Number, Remark, RoleName, Setup, TeamName, Thresholds, Times }
import ./sketches { IntentAndMark, Pin }
import ./teams

// Returns what the person is told, or "" if the call isn't refused.
pub fn refusal<T: Owned>(client: TestClient, call: ExportCall<T>) -> Text {
  _ = client.send(call) catch error { return error.message }
  ""
}

// ## People

pub fn on_team(name: Str, team: TeamName) -> TestClient {
  person = joined(name)
  person.send(Server.teams.choose(team))
  person
}

pub fn moving(director: TestClient, name: Str, team: TeamName) -> ExportCall<TeamName?> {
  person = person_named(director, name)
  Server.teams.correct(person.id, Edit.of(person.team, some(team)))
}

pub fn move_to(director: TestClient, name: Str, team: TeamName) {
  _ = director.send(moving(director, name, team))
}

pub fn set_disabled(director: TestClient, name: Str, is_disabled: Bool) {
  director.send(Server.people.set_disabled(id_of(director, name), is_disabled))
}

// ## Directing a round

pub fn village() -> Setup {
  Setup {
    title: "Village",
    roles: ["Guard", "Healer", "Mage", "Merchant", "Thief"],
    thresholds: Thresholds { times: 2, magnet_roles: 2 },
  }
}

// Returns the art director, and the id of a round that's ready for pinning.
pub fn new_round(setup: Setup = village()) -> (TestClient, Text) {
  director = signed_in("admin")
  id = director.send(Server.directing.create(none, setup))
  (director, id)
}

pub fn next_pass(director: TestClient, earlier_id: Text, setup: Setup) -> Text {
  director.send(Server.directing.create(earlier_id, setup))
}

pub fn opening(director: TestClient, round_id: Str) -> ExportCall<()> {
  pins = director.send(Server.sketches.wall(round_id)).map(card => card.pin)
  Server.directing.open(round_id, Seen.of(pins))
}

pub fn open_guessing(director: TestClient, round_id: Str) {
  director.send(opening(director, round_id))
}

pub fn close_guessing(director: TestClient, round_id: Str) {
  director.send(Server.directing.close(round_id))
}

pub fn set_times(director: TestClient, round_id: Str, times: Times) {
  was = director.send(Server.rounds.one(round_id)).setup
  now = Setup { ..was, thresholds: Thresholds { ..was.thresholds, times } }
  _ = director.send(Server.directing.update(round_id, Edit.of(was, now)))
}

pub fn delete_round(director: TestClient, round_id: Str) {
  round = director.send(Server.rounds.one(round_id))
  stakes = Stakes { stage: round.stage, is_followed: round.is_followed }
  director.send(Server.directing.delete(round_id, Seen.of(stakes)))
}

// ## Taking part in one

pub fn pin(
  artist: TestClient,
  round_id: Str,
  number: Number,
  role: RoleName,
  clues: Remark = "",
) -> Pin {
  artist.send(Server.sketches.pin(round_id, number, IntentAndMark { role, clues }))
}

pub fn redrawing(round_id: Str, number: Number, role: RoleName, of: Number) -> ExportCall<Pin> {
  Server.sketches.pin(round_id, number, IntentAndMark { role, redraw_of: of })
}

pub fn editing(
  artist: TestClient,
  round_id: Str,
  number: Number,
  to: IntentAndMark,
) -> ExportCall<IntentAndMark> {
  wall = artist.send(Server.sketches.wall(round_id))
  card = wall.first_where(it => it.pin.number == number) else panic("it's pinned")
  Server.sketches.change_intent(card.pin, Edit.of(card.intent else panic("it's theirs"), to))
}

pub fn choosing(guesser: TestClient, round_id: Str, place: Int, role: RoleName) -> ExportCall<()> {
  Server.guessing.choose(guesser.send(Server.sketches.wall(round_id))[place].pin, role)
}

// Gives the roles to the round's sketches, from the lowest number up.
pub fn answer(guesser: TestClient, round_id: Str, roles: [RoleName]) {
  wall = guesser.send(Server.sketches.wall(round_id))
  for place, role in roles { guesser.send(Server.guessing.choose(wall[place].pin, role)) }
}

// What someone answers. A `reason` is for the sketch with the lowest number.
pub data Sheet { name: Text, roles: List<RoleName>, reason: Remark? }

pub fn sheet(name: Text, roles: List<RoleName>, reason: Remark? = none) -> Sheet {
  Sheet { name, roles, reason }
}

// Opens a round whose sketches are pinned, has a new member of QA answer each sheet, and closes it.
pub fn play_out(director: TestClient, round_id: Str, sheets: [Sheet]) {
  open_guessing(director, round_id)
  for sheet in sheets {
    guesser = on_team(sheet.name, "QA")
    answer(guesser, round_id, sheet.roles)
    if sheet.reason is some(reason) {
      first = guesser.send(Server.sketches.wall(round_id))[0].pin
      guesser.send(Server.guessing.explain(first, reason))
    }
  }

  close_guessing(director, round_id)
}

pub fn results_for(person: TestClient, round_id: Str) -> Results {
  person.send(Server.results.of(round_id)) else panic("the round is closed")
}

// ## The page

pub fn round_tab(person: TestClient, round_id: Str) -> BrowserTab {
  person.open_tab("/rounds/{round_id}")
}

// These two are for the form that pins or edits a sketch.
pub const clues_field = "What should give it away"

pub fn choose_original(tab: BrowserTab, label: Str) {
  tab.click(css("#original"))
  tab.click(css("[role=option]", text: label))
}

// ## Rounds to start from. Those with a next pass are in two_passes.tests.

// `ann` is one of its artists.
pub data Scene { id: Text, director: TestClient, ann: TestClient }

// A round that's open for guessing. Ann of the art team drew 1 as a healer and 2 as a mage.
pub fn open_round() -> Scene {
  ((director, id), ann) = (new_round(), on_team("ann", "Art"))
  _ = (pin(ann, id, 1, "Healer"), pin(ann, id, 2, "Mage"))
  open_guessing(director, id)
  Scene { id, director, ann }
}

// A closed round that four people finished and a fifth only began. Their guesses add up to:
//
//                       Guard  Healer  Mage  Merchant  Thief
//     1  Healer (Ann)     0      1      3       0        0
//     2  Mage (Ann)       0      2      2       0        0
//     4  Guard (Bo)       3      0      0       0        1
//     7  Thief (Bo)       0      0      2       1        1
//     8  Healer (Bo)      0      3      1       0        0
pub fn closed_round() -> Scene {
  ((director, id), ann, bo) = (new_round(), on_team("ann", "Art"), on_team("bo", "Art"))
  _ = (pin(ann, id, 1, "Healer", clues: "Herb satchel"), pin(ann, id, 2, "Mage"))
  _ = (pin(bo, id, 4, "Guard"), pin(bo, id, 7, "Thief"), pin(bo, id, 8, "Healer"))
  play_out(director, id, [
    sheet("cy", ["Mage", "Healer", "Guard", "Mage", "Healer"], reason: "The staff"),
    sheet("di", ["Mage", "Healer", "Guard", "Mage", "Healer"], reason: "A pointed hood"),
    sheet("ed", ["Mage", "Mage", "Guard", "Merchant", "Healer"], reason: ""),
    sheet("flo", ["Healer", "Mage", "Thief", "Thief", "Mage"], reason: "Kind face"),
    sheet("gus", ["Mage", "Healer", "Mage", "Mage"], reason: "Never finished"),
  ])

  Scene { id, director, ann }
}
