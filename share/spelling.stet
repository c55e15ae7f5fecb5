// Names are compared by how they read on a page, since they're often pasted from a message or a
// document along with characters that can't be seen.
import calls
import unicode

pub fn is_same_name(a: Str, b: Str) -> Bool { key(a) == key(b) }

// Refuses a name that a page wouldn't show as it's spelled.
pub fn check_readable(name: Str) {
  if is_invisible(name) {
    fail calls.invalid("Enter a name that can be read.", field: "name")
  }

  if may_be_reordered(name) {
    fail calls.invalid(
      "That name has a hidden mark that can change the order of its letters. Type it afresh.",
      field: "name",
    )
  }
}

fn is_invisible(name: Str) -> Bool { key(name).is_empty() }

// Phones put left-to-right marks around text that's copied, and there they do no harm.
fn may_be_reordered(name: Str) -> Bool {
  inner = unicode.trim_where(name, letter => {
    letter is ' ' | '\u{200e}' | '\u{202a}' | '\u{202c}' | '\u{2066}' | '\u{2068}' | '\u{2069}'
  })

  inner.chars.any(letter => {
    letter is '\u{61c}' | '\u{200e}' | '\u{200f}' | '\u{202a}'..='\u{202e}'
      | '\u{2066}'..='\u{2069}'
  })
}

// Two names that read the same have the same key.
pub fn key(name: Str) -> Text {
  var shown = ""

  // An acute accent that's typed for an apostrophe would come apart into a space and a mark.
  for letter in unicode.nfkd(name.replace("\u{b4}", "'")).chars {
    if as_read(letter) is some(plain) { shown.push_char(plain) }
  }

  unicode.name_key(unicode.words(shown).join(" "))
}

// Returns none for a character that takes no room.
fn as_read(letter: Char) -> Char? {
  match letter {
    '\u{2018}' | '\u{2019}' | '\u{2bc}' => '\''  // Phones curl the apostrophes in Ng'ang'a.
    '`' | '\u{2b9}' | '\u{2bb}' | '\u{2bd}' | '\u{201b}' | '\u{2032}' | '\u{a78b}' | '\u{a78c}' =>
      '\''
    '\u{2053}' | '\u{2212}' => '-'
    _ if unicode.category(letter) is :dash_punctuation => '-'
    '\u{2800}' => ' '  // a blank Braille cell
    _ if letter.is_space() => ' '
    '\u{0}'..='\u{1f}' | '\u{7f}'..='\u{9f}' => none
    _ if unicode.is_default_ignorable(letter) => none
    else => letter
  }
}
