// A walk's outcome as an officer has it: every version with its notes, and the form for the next.
import calls
import editing { Draft }
import locale
import widgets/combobox { Option }
import widgets/dialog
import widgets/toasts
import ../../src/outcome { Report, SideReport, Verdict }
import ../../src/outcomes { LatestVersion, ShownVersion }
import ../../src/walks { Sheet }
import ./findings { Findings }
import ./holders
import ./picker { DraftPicker }
import ./wording

pub view OutcomeDesk(sheet: Sheet) {
  live saved = Server.outcomes.versions(sheet.id)

  if @saved is some(versions) { <Versions sheet={sheet} versions={versions}/> }
}

view Versions(sheet: Sheet, versions: List<ShownVersion>) {
  live latest = versions.first()
  live decision =
    calls.deciding_on(LatestVersion { walk_id: sheet.id, number: @latest?.number else 0 })
  var is_editing = false

  // The form goes once this is saved, and a long one leaves the result off the screen.
  fn save(report: Report?) {
    await Server.outcomes.record(@decision.seen, report)
    @is_editing = false
    toasts.show("The outcome is saved.", kind: :success)
  }

  fn call_off() {
    if await dialog.confirm("Record that this walk didn't take place?", accept: "Record it") {
      await save(none)
    }
  }

  <div class="card stack outcome" tabindex="-1">
    <h2>"Outcome"</h2>
    if @latest is some(version) {
      <Findings sheet={sheet} summary={version.summary} notes={version.notes}/>
      <p class="muted saved-by">{saved_by(version)}</p>
    } else {
      <p class="muted">"None is recorded yet."</p>
    }
    if @is_editing {
      <OutcomeForm
        sheet={sheet}
        saved={report_of(sheet, @latest)}
        on.save={await save(value)}
        on.call_off={await call_off()}
        on.close={@is_editing = false}
      />
    } else {
      <button class.primary={@latest is none} on.click={@is_editing = true}>
        {if @latest is none { "Record the outcome" } else { "Correct the outcome" }}
      </button>
    }
    for version in versions if version.number != @latest?.number {
      <details class="earlier">
        <summary class="saved-by">{saved_by(version)}</summary>
        <Findings sheet={sheet} summary={version.summary} notes={version.notes}/>
      </details>
    }
  </div>
}

fn saved_by(version: ShownVersion) -> Text {
  when = "{wording.day(version.saved_at.date)} at {locale.time(version.saved_at.time)}"
  "Version {version.number}, saved by {version.officer_name} ({version.officer_email}) on {when}"
}

// The first form starts empty, since having signed up isn't having come.
fn report_of(sheet: Sheet, latest: ShownVersion?) -> Report {
  Report {
    came: holders.needed(sheet).keys().filter(id => latest?.summary.came.has(id) == true),
    witness_id: latest?.summary.witness?.id,
    sides: sheet.sides.map(side => SideReport {
      plot_id: side.beyond.id,
      verdict: latest?.summary.verdicts.get(side.beyond.id) else :not_walked,
      note: latest?.notes.get(side.beyond.id) else "",
    }),
  }
}

view OutcomeForm(sheet: Sheet, saved: Report, on.save: Report, on.call_off, on.close) {
  // allow(unchecked-edit): `Versions` sends the number of the version that it shows.
  var draft = Draft.of(saved)

  <form class="outcome-form" edits={edit @draft} key={sheet.id} on.submit={await on.save(form)}>
    <fieldset>
      <legend>"Who came?"</legend>
      for id, name in holders.needed(sheet) key id {
        <label><input type="checkbox" value={id} checked={edit @draft.came}/>{name}</label>
      }
    </fieldset>
    <WitnessField sheet={sheet} witness_id={edit @draft.witness_id}/>
    for i, side in sheet.sides key side.beyond.id {
      title = wording.side(side.edge, side.beyond)
      <fieldset>
        <legend>{title} <span class="muted">" · {side.beyond.holder}"</span></legend>
        <div class="row">
          for verdict in Verdict.all {
            <label>
              <input
                type="radio"
                aria-label="{wording.verdict(verdict)}: {side.beyond.name}"
                value={verdict.name}
                checked={edit @draft.sides[i].verdict}
              />
              {wording.verdict(verdict)}
            </label>
          }
        </div>
        if @draft.sides[i].verdict.value() is some(:disputed) {
          <label>
            "What's disputed with {side.beyond.name}?"
            <textarea value={edit @draft.sides[i].note}></textarea>
            <small>"Up to 300 characters. Only officers see it."</small>
          </label>
        }
      </fieldset>
    }
    <footer>
      <button type="button" class="ghost apart" on.click={await on.call_off()}>
        "It didn't take place"
      </button>
      <button type="button" on.click={on.close()}>"Close"</button>
      <button class="primary">"Save"</button>
    </footer>
  </form>
}

view WitnessField(sheet: Sheet, edit witness_id: Draft<Text?>) {
  live allowed = Server.outcomes.witnesses(sheet.id)
  live people = (@allowed else []).map(it => Option { value: it.id, label: it.name })

  <DraftPicker
    label="Who witnessed?"
    chosen={edit @witness_id}
    options={@people}
    if_blank="Nobody"
    hint={sheet.witness.map(witness => "{witness.name} had signed up.")}
  />
}
