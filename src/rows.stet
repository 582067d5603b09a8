// The rows that the server saves. A form shows the message that follows each `where`.
import server/backend_uploads { SavedFile }
import ../share/limits { max_roles }

pub type UserName = Text
  where not it.is_blank() and it.char_count() <= 100, "Enter a name of up to 100 characters."

pub type TeamName = Text
  where not it.is_blank() and it.char_count() <= 40, "Enter a team of up to 40 characters."

// ## Rounds

pub type Title = Text
  where not it.is_blank() and it.char_count() <= 80, "Enter a title of up to 80 characters."

pub type Brief = Text where it.char_count() <= 500, "Keep this to 500 characters."

// What a character is meant to be, such as a healer. An account's role is in account_roles.stet.
pub type RoleName = Text
  where not it.is_blank() and it.char_count() <= 30, "Keep each role to 30 characters."

pub type RoleList = List<RoleName> where 2 <= it.size <= max_roles, "List from 2 to 24 roles."

pub type Times = Int where 1 <= it <= 999, "Choose a number from 1 to 999."
pub type RoleCount = Int where 2 <= it < max_roles, "Choose a number from 2 to 23."

// A sketch is taken for a role once it's been given that role `times` times. A role is a magnet
// once sketches of `magnet_roles` other roles are taken for it.
pub data Thresholds { times: Times = 3, magnet_roles: RoleCount = 3 }

// What an art director chooses for a round.
pub data Setup { title: Title, brief: Brief = "", roles: RoleList, thresholds: Thresholds }

pub type Stage = pinning | guessing | closed

// `set_aside` has the ids of the guessers who were on an artist's team, or disabled, at closing.
// `follows` is the id of the round that this is the next pass of.
pub data Round {
  setup: Setup,
  director_id: Text,
  stage: Stage = :pinning,
  stage_began: Moment,
  set_aside: List<Text> = [],
  follows: Text? = none,
}

// ## Sketches

pub type Number = Int where 1 <= it <= 99, "Choose a number from 1 to 99."
pub type Remark = Text where it.char_count() <= 200, "Keep this to 200 characters."

// `picture_turn` is when its picture was last chosen or removed in the page.
pub data Sketch {
  id: Text,
  number: Number,
  artist_id: Text,
  picture: Picture? = none,
  picture_turn: Turn? = none,
}

// A tab numbers what's done in it, since pictures may reach the server in any order.
pub data Turn { tab_id: Int, number: Int }

// Each upload gets a new id, and so a new address, or a page would go on showing the old one.
pub data Picture { id: Text, file: SavedFile }

// What a sketch is meant to suggest, and what its artist hopes will give that away.
pub data Intent { role: RoleName, clues: Remark = "" }

// The number of the sketch in the earlier round that this is a redraw of, if any.
pub data Mark { redraw_of: Number? }

// ## Guesses

// The role that someone chose for a sketch, and what made them think so.
pub data Guess { role: RoleName, reason: Remark = "" }
