// Names are compared by how they read on a page, since they're often pasted from a message or a
// document along with characters that can't be seen.
import unicode

pub fn is_same_name(a: Str, b: Str) -> Bool { key(a) == key(b) }

// Whether a page would show nothing for this name.
pub fn is_invisible(name: Str) -> Bool { key(name).is_empty() }

fn key(name: Str) -> Text {
  var shown = ""
  for letter in unicode.nfkd(name).chars {
    if as_read(letter) is some(plain) { shown.push_char(plain) }
  }

  unicode.name_key(unicode.words(shown).join(" "))
}

// Returns none for a character that takes no room.
fn as_read(letter: Char) -> Char? {
  match letter {
    '\u{2018}' | '\u{2019}' | '\u{2bc}' => '\''  // Phones curl the apostrophes in Ng'ang'a.
    '\u{2010}'..='\u{2013}' | '\u{2212}' => '-'
    '\u{2800}' => ' '  // a blank Braille cell
    _ if letter.is_space() => ' '
    '\u{0}'..='\u{1f}' | '\u{7f}'..='\u{9f}' => none
    _ if unicode.is_default_ignorable(letter) => none
    else => letter
  }
}
