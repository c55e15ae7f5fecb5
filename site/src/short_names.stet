// What the people on one map are called in its tags.
import ../../share/spelling
import ./wording

// In letters. A tag that's much longer would hide the plot.
const longest_form = 20

// Gives each person the first form of their name that can't be taken for anyone else's. Both maps
// are by villager id.
pub fn shortened(names: Map<Text, Text>) -> Map<Text, Text> {
  var called = Map.of(names.keys(), id => (copy id, short_name(names[id])))
  sharing = tally(called.values().map(name => spelling.key(name)))
  namesakes = names.keys().filter(id => sharing[spelling.key(called[id])] > 1)
  answering_to = tally(namesakes.flat_map(id => forms(names[id]).keys()))
  var taken = Set.of(sharing.keys().filter(key => sharing[key] == 1))
  for id in namesakes {
    // Someone who is just Mama has no other form, so it's Mama Grace who gives way.
    (own, whole) = (forms(names[id]), spelling.key(names[id]))
    clear =
      own.keys().first_where(key => (answering_to[key] == 1 or key == whole) and not taken.has(key))
    called[id] = if clear is some(key) { own[key] } else { numbered(called[id], taken) }
    taken.add(spelling.key(called[id]))
  }

  called
}

fn tally(keys: [Text]) -> Map<Text, Int> {
  var counts = Map<Text, Int>()
  for key in keys { counts.get_or_insert(key, 0) += 1 }
  counts
}

// The ways to write a name on a tag, by how they read, with the best first.
fn forms(name: Str) -> Map<Text, Text> {
  (short, words) = (short_name(name), name.words().list())
  var found: List<Text> = [short]
  for count in 1..=words.size {
    start = words[..count].join(" ")
    if start.char_count() <= longest_form { found.push(start) }
  }

  for i in 1..words.size {
    gap = if i == 1 or short.ends_with("…") { " " } else { " … " }
    found.push("{short}{gap}{short_name(words[i])}")
  }

  Map.of(found, form => (spelling.key(form), copy form))
}

// For names that differ only in what no tag has room for.
fn numbered(short: Str, taken: Set<Text>) -> Text {
  var number = 1
  while taken.has(spelling.key("{short} ({number})")) { number += 1 }
  "{short} ({number})"
}

fn short_name(name: Str) -> Text {
  first = wording.first_name(name)
  if first.char_count() <= 9 { first } else { "{first.first_chars(8)}…" }
}
