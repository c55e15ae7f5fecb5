import ./helpers { area }

fn field(id: Str, holder_id: Str, left: Int, top: Int) -> Plot {
  Plot { id, name: id, holder_id, crop: :maize, area: area(left, top, left + 1, top + 1) }
}

// Ann's well has Bo's hill to its east, her own yard to its south and Cy's ford at a corner.
const well = field("well", "ann", 0, 0)

const land = Survey.of(well, [
  field("hill", "bo", 1, 0),
  field("yard", "ann", 0, 1),
  field("ford", "cy", 1, 1),
])

fn east(came: Str, witness_id: Text?, verdict: Verdict, note: Str = "") -> Report {
  Report {
    came: came.words().list().map(id => Text(id)),
    witness_id,
    sides: [
      SideReport { plot_id: "hill", verdict, note },
      SideReport { plot_id: "yard", verdict: :not_walked },
    ],
  }
}

fn answer(report: Report) -> Text {
  _ = Outcome(land, Moment.epoch(), report) catch refusal {
    return match refusal {
      :other_land => "other land"
      :not_independent => "not independent"
      :lacks(beyond, lack) => "{beyond.id}: {lack.name}"
    }
  }

  "accepted"
}

test "agreed needs the holder, that neighbor and a witness" {
  expect answer(east("ann bo", "di", :agreed)) == "accepted"
  expect answer(east("bo", "di", :agreed)) == "hill: holder"
  expect answer(east("ann", "di", :agreed)) == "hill: neighbor"
  expect answer(east("ann bo", none, :agreed)) == "hill: witness"
}

test "a holder who also holds the plot next door agrees that side alone, before a witness" {
  var report = east("ann", "di", :not_walked)
  report.sides[1].verdict = :agreed
  expect answer(report) == "accepted"
  expect answer(Report { ..report, witness_id: none }) == "yard: witness"
}

test "disputed needs the holder or that neighbor, and a note of up to 300 characters" {
  expect answer(east(each("ann", "bo"), none, :disputed, "é".repeat(300))) == "accepted"
  expect answer(east("", "di", :disputed, "The fence")) == "hill: either"
  expect answer(east("ann", none, :disputed, each("", " \n"))) == "hill: note"
  expect answer(east("ann", none, :disputed, "é".repeat(301))) == "hill: shorter_note"
}

test "only a disputed side keeps its note" {
  expect east("ann bo", "di", each(Verdict.agreed, :not_walked), "Old").notes().is_empty()
  expect east("ann", none, :disputed, "The fence").notes().get("hill") == "The fence"
}

test "nobody whose land touches the plot can be its witness, even at a corner" {
  expect answer(east("", each("ann", "bo", "cy"), :not_walked)) == "not independent"
}

test "a report has each side once, and only the holder and the neighbors as having come" {
  blank = east("", none, :not_walked)
  corner = SideReport { plot_id: "ford", verdict: :not_walked }
  expect answer(blank) == "accepted"
  expect answer(east(each("cy", "di"), none, :not_walked)) == "other land"
  for sides in [blank.sides[1..].list(), blank.sides + [corner], blank.sides + blank.sides] {
    expect answer(Report { ..blank, sides }) == "other land"
  }
}
