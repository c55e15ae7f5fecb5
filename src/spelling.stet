import unicode

// Whether two names would read as the same on a page, which also runs spaces together.
pub fn is_same_name(a: Str, b: Str) -> Bool { key(a) == key(b) }

fn key(name: Str) -> Text { unicode.name_key(name.words().list().join(" ")) }

expect is_same_name("Amina Juma", " amina  JUMA")
expect not is_same_name("Amina Juma", "Aminajuma")
