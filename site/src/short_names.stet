// What the people on one map are called in its tags.
import ./wording

// Both maps are by villager id.
pub fn shortened(names: Map<Text, Text>) -> Map<Text, Text> {
  Map.of(names.keys(), id => (copy id, short_name(names[id])))
}

fn short_name(name: Str) -> Text {
  first = wording.first_name(name)
  if first.char_count() <= 9 { first } else { "{first.first_chars(8)}…" }
}
