import random
import ../../share/spelling { is_same_name }

test short_name {
  "Mwanaisha Juma"     => "Mwanaisha"
  "Abdulrahman Said"   => "Abdulrah…"
  "Александра Петрова" => "Александ…"
  "ወልደገብርኤልማርያም ጁማ"    => "ወልደገብርኤል…"
}

fn tags_for(names: Str) -> Text {
  shortened(Map.of(names.split('/').list(), name => (Text(name), Text(name)))).values().join("/")
}

test tags_for {
  "Mama Grace/Mama"                                         => "Mama Grace/Mama"
  "Mama Grace Achieng/Mama Grace"                           => "Mama Grace Achieng/Mama Grace"
  "Mama Wanjiku wa Kamau/Mama Wanjiku wa Njoroge"           => "Mama … Kamau/Mama … Njoroge"
  "Bartholomew Ochieng Jr/Bartholomew Wanyonyi"             => "Bartholomew Ochieng/Bartholomew Wanyonyi"
  "Александра Константинова/Александра Петрова"             => "Александ… Констант…/Александра Петрова"
  "Rakoto Andrianampoinimerina/Rakoto Andrianampoinimerino" => "Rakoto (1)/Rakoto (2)"
}

// Many of these read alike, or do once they're cut short.
const words: [Str] = [
  "Mama",
  "MAMA",
  "Ma\u{200b}ma",
  "Mama\u{a0}Bo",
  "Bo",
  "Grace",
  "Ng'ang'a",
  "Ng\u{2019}ang\u{2019}a",
  "Zoé",
  "Zoe\u{301}",
  "Bartholomew",
  "Bartholomea",
  "Bartholo…",
  "Александра",
  "(2)",
  "Wolfeschlegelsteinhausenbergerdorff",
  "Wolfeschlegelstonehausenbergerdorff",
]

// Two of them may even be the same, as an earlier release allowed.
fn drawn_names(edit rng: random.Rng) -> Map<Text, Text> {
  var names = Map<Text, Text>(), last = List<Str>()
  for id in 0..=rng.below(12) {
    last.truncate(min(last.size, rng.below(3)))
    for _ in 0..=rng.below(2) { last.push(words[rng.below(words.size)]) }
    names["{id}"] = last.join(" ")
  }

  names
}

test "whatever the names, no two tags read the same, and only those that would are longer" (
  seed: u32,
) {
  var rng = random.new(seed)
  names = drawn_names(edit rng)
  tags = shortened(names)
  for id, name in names {
    others = names.keys().filter(other => other != id)
    expect others.all(other => not is_same_name(tags[other], tags[id]))
    expect tags[id].starts_with(short_name(name).first_chars(8)) and tags[id].char_count() <= 21
    if others.all(other => not is_same_name(short_name(names[other]), short_name(name))) {
      expect tags[id] == short_name(name)
    }
  }
}
