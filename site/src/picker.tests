fn finds(typed: Str, name: Str) -> Bool {
  not matching([Option { value: "", label: name }], typed).is_empty()
}

test finds {
  "", "Amina Juma"           => true
  " ", "Amina"               => true
  "zoe ", "Zoé  Kimaro"      => true
  "ZOÉ K", "Zoe\u{a0}Kimaro" => true
  "Amina Ju", "Aminajuma"    => false
  "Aminaj", "Amina Juma"     => false
  "Juma Amina", "Amina Juma" => false
}

test "any part of a name finds it" (before: Text, part: Text, after: Text) {
  expect finds(part, before + part + after)
}
