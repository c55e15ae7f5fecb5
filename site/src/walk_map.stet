// A walk's own map. Each side is green once its neighbor has signed up. Once there's an outcome, it
// shows that instead, and who came.
import ../../src/outcome { Verdict }
import ../../src/plots { Patch }
import ../../src/walks { Attendee, Sheet, Side }
import ./boundary_map { BoundaryMap, DrawnSide, Stroke }
import ./holders
import ./name_tags
import ./name_tags { Label, Presence, Tag }
import ./short_names
import ./wording

pub view WalkMap(sheet: Sheet, village: List<Patch>) {
  live tags = tags_of(sheet)

  <BoundaryMap
    plot={sheet.plot}
    sides={sheet.sides.map(side => drawn(sheet, side))}
    tags={@tags}
    village={village}
    label="Map of {sheet.plot.name}. {wording.progress(sheet)}"
  />
}

fn drawn(sheet: Sheet, side: Side) -> DrawnSide {
  Side { edge, beyond, is_covered } = side
  title = "{edge.direction.label}: {beyond.holder}"
  if sheet.outcome is some(summary) {
    verdict = summary.verdicts.get(beyond.id) else :not_walked
    with_verdict = "{title}. {wording.verdict(verdict)}"
    return DrawnSide { edge, beyond, stroke: stroke_for(verdict), title: with_verdict }
  }

  DrawnSide { edge, beyond, stroke: if is_covered { :signed_up } else { :awaited }, title }
}

table stroke_for(verdict: Verdict) -> Stroke {
  :agreed     => :agreed
  :disputed   => :disputed
  :not_walked => :not_walked
}

fn tags_of(sheet: Sheet) -> List<Tag> {
  if sheet.outcome?.took_place == false { return [] }
  witness = if sheet.outcome is some(summary) { summary.witness } else { sheet.witness }
  called = short_names.shortened(names_on(sheet, witness))
  witnessed = witness.map(it => "Witness: {called[it.id]}")
  name_tags.arranged(
    sheet.plot.area,
    label(sheet, called, sheet.plot.holder_id, sheet.is_holder_coming),
    Label { text: witnessed else "No witness", presence: presence(sheet, witness is none) },
    sheet.sides.map(
      side => (side.edge, label(sheet, called, side.beyond.holder_id, side.is_covered))
    ),
  )
}

// If room is short, those who are missing get it first.
fn label(sheet: Sheet, called: Map<Text, Text>, id: Str, is_signed_up: Bool) -> Label {
  is_missing = if sheet.outcome is some(summary) {
    not summary.came.has(id)
  } else {
    not is_signed_up
  }

  Label { text: called[id], presence: presence(sheet, is_missing), goes_first: is_missing }
}

fn presence(sheet: Sheet, is_missing: Bool) -> Presence {
  match sheet.outcome {
    none => if is_missing { :awaited } else { :signed_up }
    some(_) => if is_missing { :absent } else { :came }
  }
}

// Namesakes who need numbers get them in this order: round the sides, the holder, and the witness.
fn names_on(sheet: Sheet, witness: Attendee?) -> Map<Text, Text> {
  var names = holders.of(sheet.sides.map(side => copy side.beyond) + [sheet.plot])
  if witness is some(it) { names[it.id] = it.name }
  names
}
