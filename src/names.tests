// Names that read the same are one name, for a team and for a role. These tests retype a name in
// each way that a reader would overlook, and don't use the code's own idea of "the same".
import unicode
import ./access
import ./character_roles
import ./rows { RoleName, Sketch, TeamName }
import ./state { State }

type Name = concept_art | decor | models | lighting | silk

// The last two are Turkish, whose capitals of i and ı are İ and I.
table spelled(name: Name, in_capitals: Bool) -> Str {
  :concept_art | false => "Concept art"
  :concept_art | true  => "CONCEPT ART"
  :decor       | false => "Décor team"
  :decor       | true  => "DÉCOR TEAM"
  :models      | false => "3d models"
  :models      | true  => "3D MODELS"
  :lighting    | false => "Işık ekibi"
  :lighting    | true  => "IŞIK EKİBİ"
  :silk        | false => "ipek yolu"
  :silk        | true  => "İPEK YOLU"
}

type Gap = one | two | tab | no_break | wide | braille

table gap_text(gap: Gap) -> Str {
  :one      => " "
  :two      => "  "
  :tab      => "\t"
  :no_break => "\u{a0}"
  :wide     => "\u{3000}"
  :braille  => "\u{2800}"
}

// These come along when a name is pasted from a chat or a document.
type Unseen = nothing | soft_hyphen | zero_width_space | direction_mark | word_joiner

table unseen_text(unseen: Unseen) -> Str {
  :nothing          => ""
  :soft_hyphen      => "\u{ad}"
  :zero_width_space => "\u{200b}"
  :direction_mark   => "\u{200e}"
  :word_joiner      => "\u{2060}"
}

data Typing {
  in_capitals: Bool,
  has_loose_accents: Bool,
  is_full_width: Bool,
  is_padded: Bool,
  gap: Gap,
  unseen: Unseen,
  unseen_at: u8,
}

fn Typing.of(self, name: Name) -> Text {
  var text = Text(spelled(name, @in_capitals))
  if @has_loose_accents { text = unicode.nfd(text) }
  if @is_full_width { text = text.replace("3", "３").replace("C", "Ｃ") }
  if @is_padded { text = " {text} " }
  text = text.replace(" ", gap_text(@gap))
  start = text.first_bytes(@unseen_at)
  "{start}{unseen_text(@unseen)}{text[start.size..]}"
}

fn as_team(typed: Text) -> TeamName { TeamName.of(typed) else panic("that's short enough") }
fn as_role(typed: Text) -> RoleName { RoleName.of(typed) else panic("that's short enough") }

// The rows are put there as they were typed, as an earlier release may have saved them.
test "an artist's teammates are just those whose team reads the same" (one: Typing, other: Typing) {
  var db = State {}
  db.sketches.put(("r", 1), Sketch { id: "s", number: 1, artist_id: "ann" })
  for anns in Name.all {
    for bos in Name.all {
      db.teams.put("ann", as_team(one.of(anns)))
      db.teams.put("bo", as_team(other.of(bos)))
      expect access.standing(db, "bo", "r") == if anns == bos { :teammate } else { :outsider }
    }
  }
}

test "a round never offers two roles that read the same" (one: Typing, other: Typing) {
  typed = Name.all.flat_map(name => [as_role(one.of(name)), as_role(other.of(name))])
  expect character_roles.tidy(typed)?.size == Name.all.size
}

test "an accent, a digit or a space between two words makes another name" {
  typed: List<RoleName> = ["Decor", "Décor", "Art 1", "Art 2", "Red cap", "Redcap"]
  expect character_roles.tidy(typed)?.size == typed.size
}

// The characters in each of these are one.
const variants: List<Text> = [
  "\u{27}\u{2018}\u{2019}\u{2bc}",
  "\u{22}\u{201c}\u{201d}",
  "\u{2d}\u{2010}\u{2011}\u{2012}\u{2013}\u{2014}",
  "\u{20}\u{2800}",
]

// These look like one of those, or are numbered next to one, and each stays apart.
const near_misses = "\u{60}\u{b4}\u{2b9}\u{2bb}\u{2bd}\u{201a}\u{201b}\u{2032}"
  + "\u{ab}\u{bb}\u{201e}\u{201f}\u{2033}"
  + "\u{5f}\u{2015}\u{2043}\u{2212}\u{2801}"

// Gives a name with each of those characters, and the position of that character's group.
fn punctuated() -> List<(Int, Text)> {
  var found = List<(Int, Text)>()
  var groups = copy variants
  for mark in near_misses.chars { groups.push("{mark}") }
  for group, marks in groups {
    for mark in marks.chars { found.push((group, "Bo{mark}s art{mark}team")) }
  }

  found
}

test "punctuation makes another team or role, unless it's a variant of the same mark" {
  var db = State {}
  db.sketches.put(("r", 1), Sketch { id: "s", number: 1, artist_id: "ann" })
  for (anns_group, anns) in punctuated() {
    for (bos_group, bos) in punctuated() {
      db.teams.put("ann", as_team(anns))
      db.teams.put("bo", as_team(bos))
      is_same = anns_group == bos_group
      expect access.standing(db, "bo", "r") == if is_same { :teammate } else { :outsider }
      expect character_roles.tidy([as_role(anns), as_role(bos), "Mage"])?.size
        == if is_same { 2 } else { 3 }
    }
  }
}

// A saved redraw may rely on that, and a release wouldn't start if its roles had come apart.
test "a mark's small or full-width form is the same as the mark" {
  for (form, mark) in [("\u{fe58}", "\u{2014}"), ("\u{ff07}", "'"), ("\u{149}", "\u{2bc}n")] {
    expect key("Bo{form}s") == key("Bo{mark}s")
  }
}
