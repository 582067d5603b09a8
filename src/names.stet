// When two names that people typed, for a team or for a role, are the same name.
import unicode

// Two names have one key if they differ only in case, in their spacing, in characters that don't
// show, in how a letter was encoded, or in the kind of an apostrophe, a double quote or a dash. A
// page can't show those differences, or readers ignore them. Accents still count.
pub fn key(name: Str) -> Text { as_it_reads(old_key(name)) }

// What earlier releases went by. It only overlooks case, the spaces around a name and how an accent
// was encoded. Only the rule in team_spelling.stet should compare by it, for the sake of saved
// rows.
pub fn old_key(name: Str) -> Text { unicode.name_key(name) }

fn as_it_reads(name: Str) -> Text {
  var visible = ""
  for letter in name.chars {
    if not unicode.is_default_ignorable(letter) { visible.push_char(letter) }
  }

  // Turkish pairs I with ı and İ with i, so those four have to be one letter.
  plain = unicode.name_key(unicode.nfkc(visible)).replace("ı", "i").replace("i\u{307}", "i")

  // This comes after NFKC, so that a mark's small or full-width form stays the same as the mark.
  var merged = ""
  for letter in plain.chars { merged.push_char(plainest(letter)) }
  unicode.words(merged).join(" ")
}

table plainest(letter: Char) -> Char {
  '\u{2018}' or '\u{2019}' or '\u{2bc}' => '\''
  '\u{201c}' or '\u{201d}'              => '"'
  '\u{2010}'..='\u{2014}'               => '-'
  '\u{2800}'                            => ' '
  else                                  => letter
}
