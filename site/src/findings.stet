// One version of a walk's outcome: each side's result, and who came.
import locale
import ../../src/walks { Sheet, Summary }
import ./holders
import ./standing_marks { Badge }
import ./wording

// `notes` is by the id of the plot beyond, and only officers have any.
pub view Findings(sheet: Sheet, summary: Summary, notes: Map<Text, Text> = Map()) {
  live people = holders.needed(sheet)
  live came = @people.keys().filter(id => summary.came.has(id)).map(id => copy @people[id])
  live absent = @people.keys().filter(id => not summary.came.has(id)).map(id => copy @people[id])

  if not summary.took_place {
    <p>"The walk didn't take place."</p>
    return
  }
  <ul class="list sides">
    for side in sheet.sides key side.beyond.id {
      verdict = summary.verdicts[side.beyond.id]
      <li>
        <div>
          <span class="side">{wording.side(side.edge, side.beyond)}</span>
          <small>{side.beyond.holder}</small>
          if notes.get(side.beyond.id) is some(note) { <p class="side-note">{note}</p> }
        </div>
        <Badge
          text={wording.verdict(verdict)}
          is_good={verdict is :agreed}
          is_bad={verdict is :disputed}
        />
      </li>
    }
  </ul>
  <dl class="attendance">
    <dt>"Came"</dt>
    <dd>
      {if @came.is_empty() { "Nobody" } else { locale.list(@came) }}
    </dd>
    if not @absent.is_empty() {
      <dt>"Didn't come"</dt>
      <dd>{locale.list(@absent)}</dd>
    }
    <dt>"Witness"</dt>
    <dd>{summary.witness?.name else "Nobody"}</dd>
  </dl>
}
