test is_same_name {
  "Amina Juma", " amina  JUMA"         => true
  "Amina Juma", "Amina\u{a0}Juma"      => true
  "Amina Juma", "Amina Juma\u{200b}"   => true
  "Amina Juma", "Amina \u{200b} Juma"  => true
  "Amina Juma", "\u{202a}Ami\u{ad}na\u{2800}Juma\u{7f}\u{202c}" => true
  "Zoé", "Zoe\u{200d}\u{301}"          => true
  "Safia", "Sa\u{fb01}a"               => true
  "Ng'ang'a", "Ng\u{2019}ang\u{2019}a" => true
  "Ng'ang'a", "Ng\u{b4}ang\u{b4}a"     => true
  "Ng'ang'a", "Ng`ang`a"               => true
  "Mary-Ann", "Mary\u{2014}Ann"        => true
  "Mary-Ann", "Mary\u{2011}Ann"        => true
  "Amina Juma", "Aminajuma"            => false
  "Amina Juma", "Amina Juma 2"         => false
  "Zoé", "Zoe"                         => false
  "አሚና", "ጁማ"                          => false
}

test is_invisible {
  "\u{a0}"            => true
  "\u{200b} \u{3164}" => true
  "\u{200b}A"         => false
}

// Every character that Unicode gives this property.
pub fn having(property: Str) -> List<Char> {
  bounds = unicode.property_ranges(property) else panic("no such property")
  var found = List<Char>()
  for pair in bounds.chunks(2) {
    for code in pair[0]..=pair[1] { found.push(Char.of(code) else continue) }
  }

  found
}

test "no kind of space, and no invisible character, makes a new name" {
  (spaces, unseen) = (having("White_Space"), having("Default_Ignorable_Code_Point"))
  expect spaces.size == 25 and unseen.size > 4000
  for space in spaces {
    expect is_same_name("Amina Juma", "{space}Amina{space}Juma{space}")
  }

  for mark in unseen {
    expect is_same_name("Amina Juma", "{mark}Am{mark}ina {mark} Juma{mark}")
  }
}

// Unicode lists its dashes, but not what people type for an apostrophe.
test "no style of dash or apostrophe makes a new name" {
  dashes = having("Dash")
  expect dashes.size >= 30
  for dash in dashes { expect is_same_name("Mary-Ann", "Mary{dash}Ann") }
  for mark in "`\u{b4}\u{2b9}\u{2bb}\u{2bc}\u{2bd}\u{2018}\u{2019}\u{201b}\u{2032}\u{a78b}\u{a78c}\u{ff07}\u{ff40}".chars {
    expect is_same_name("Ng'ang'a", "Ng{mark}ang{mark}a")
  }
}
