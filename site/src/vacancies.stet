// An officer fills a place that several people could take. Its button goes as soon as one of them
// does, so it's the screen that draws the dialog, which can then tell her.
import calls
import widgets/combobox { Option }
import widgets/dialog
import ../../src/places
import ../../src/roster { Role }
import ../../src/walks { Sheet }
import ./picker { Picker }
import ./wording

pub table Opening | role: Role | label: Str        | noun: Str {
  witness         | :witness   | "Find a witness"  | "The witness's place"
  onlooker        | :onlooker  | "Add an onlooker" | "The last place for an onlooker"
}

pub fn Opening.is_free_on(self, sheet: Sheet) -> Bool {
  not sheet.is_over and match self {
    :witness => sheet.witness is none
    :onlooker => sheet.onlookers.size < sheet.onlooker_limit
  }
}

// `sheet` is the walk as it was when she pressed the button.
pub data Vacancy { sheet: Sheet, opening: Opening }

pub view FillButton(sheet: Sheet, opening: Opening, on.fill: Vacancy) {
  <button
    class="small"
    aria-label="{opening.label}: {sheet.plot.name}"
    on.click={on.fill(Vacancy { sheet, opening })}
  >
    {opening.label}
  </button>
}

// `sheets` has the screen's walks as they are now, which may no longer include this one.
pub view CandidateDialog(vacancy: Vacancy, sheets: List<Sheet>, on.close) {
  live opening = vacancy.opening
  live current = sheets.first_where(it => it.id == vacancy.sheet.id)
  live sheet = @current else vacancy.sheet
  live is_free = @current is some(it) and @opening.is_free_on(it)
  live decision = calls.deciding_on(@sheet.appointment)
  live candidates = Server.places.candidates(vacancy.sheet.id, vacancy.opening.role)
  live options = (@candidates else []).map(it => Option { value: it.id, label: it.name })
  var may_be_her_doing = false
  var is_lost = false  // It stays so if the place comes free again, since she may not have looked.

  task notice_loss {
    run while not @is_free and not @may_be_her_doing

    @is_lost = true
  }

  fn sign_up(villager_id: Text) {
    @may_be_her_doing = true
    await Server.places.sign_up_for(@decision.seen, @opening.role, villager_id) catch error {
      @may_be_her_doing = error.kind is :uncertain
      fail error
    }

    await on.close()
  }

  // The form stays, so that a press or an Enter that's meant for it doesn't close the news.
  <dialog.Dialog aria-label={@opening.label} on.close={on.close()}>
    // allow(unchecked-edit): This only fills a place, and the server refuses one that's taken.
    <form on.submit={await sign_up(form)}>
      <hgroup>
        <h2>"{@opening.label} for {@sheet.plot.name}"</h2>
        if not @is_lost {
          <p>{wording.meeting(@sheet.when, @sheet.meeting_place)}</p>
        }
      </hgroup>
      if @is_lost {
        <p class="alert warning" role="alert">
          "{@opening.noun} on {@sheet.plot.name} has gone. You signed nobody up. If you've asked someone, let them know."
        </p>
      } else {
        <p class="muted">"Only those whose land allows it are listed. Ask them first."</p>
      }
      <fieldset class="candidate" disabled={@is_lost}>
        <Picker label="Who is coming?" name="villager_id" options={@options}/>
      </fieldset>
      <footer>
        <button type="button" on.click={on.close()}>
          {if @is_lost { "Close" } else { "Cancel" }}
        </button>
        <button class="primary" disabled={@is_lost}>"Sign them up"</button>
      </footer>
    </form>
  </dialog.Dialog>
}
