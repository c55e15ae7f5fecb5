// How walks are put into words.
import locale
import time
import ../../share/land { Edge }
import ../../src/outcome { Verdict }
import ../../src/plots { Patch }
import ../../src/roster { Role }
import ../../src/village_time { When }
import ../../src/walks { Sheet, Summary }
import ./holders

// It has the year, since a walk can be two years away.
pub fn day(date: time.Date) -> Text {
  "{locale.date(date, :short_weekday)}, {locale.date(date, :medium)}"
}

pub fn start(when: When) -> Text { "{day(when.day)} at {locale.time(when.from)}" }

// For wherever someone is asked to a walk, since its time alone doesn't get them there.
pub fn meeting(when: When, place: Str) -> Text { "{start(when)}, meeting at {place}" }

pub fn hours(when: When) -> Text { "{locale.time(when.from)} – {locale.time(when.to)}" }

pub fn day_and_hours(when: When) -> Text { "{day(when.day)}, {hours(when)}" }

pub table role(taken: Role) -> Str {
  :holder   => "the holder"
  :neighbor => "a neighbor"
  :witness  => "the witness"
  :onlooker => "an onlooker"
}

pub table verdict(given: Verdict) -> Str {
  :agreed     => "Agreed"
  :disputed   => "Disputed"
  :not_walked => "Not walked"
}

pub fn side(edge: Edge, beyond: Patch) -> Text { "{edge.direction.label}: {beyond.name}" }

pub fn sides_agreed(agreed: Int, sides: Int) -> Text {
  "{agreed} of {sides.with_noun("side", "sides")} agreed"
}

pub fn first_name(name: Str) -> Text { name.words().list().first() else name }

pub fn progress(sheet: Sheet) -> Text {
  if sheet.outcome is some(summary) { return results(summary) }
  if sheet.is_ready {
    return if sheet.is_over {
      "Everyone needed had signed up."
    } else {
      "Everyone needed is coming."
    }
  }

  var missing = holders.missing(sheet).values()
  if sheet.witness is none { missing.push("a witness") }
  "{if sheet.is_over { "It was missing" } else { "Waiting for" }} {locale.list(missing)}."
}

fn results(summary: Summary) -> Text {
  if not summary.took_place { return "It didn't take place." }
  verdicts = summary.verdicts.values()
  if verdicts.is_empty() { return "It took place, and had no side to agree." }
  agreed = sides_agreed(verdicts.count(it => it is :agreed), verdicts.size)
  disputed = verdicts.count(it => it is :disputed)
  "{agreed} that day{if disputed > 0 { ", and {disputed} disputed" } else { "" }}."
}
