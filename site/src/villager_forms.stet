// The dialogs that add a villager to the register, and change or remove one.
import calls
import editing { Draft }
import widgets/dialog
import ../../src/matching
import ../../src/villagers { Details, RegisterEntry }
import ./layout { Field }

pub view NewVillagerDialog(on.close) {
  var draft = Draft<Details>.blank()

  <dialog.Dialog aria-label="Add a villager" on.close={on.close()}>
    <form
      edits={edit @draft}
      key={1}
      on.submit={
        _ = await Server.villagers.add(form)
        await on.close()
      }
    >
      <h2>"Add a villager"</h2>
      <VillagerFields details={edit @draft}/>
      <footer>
        <button type="button" on.click={on.close()}>"Cancel"</button>
        <button class="primary">"Add"</button>
      </footer>
    </form>
  </dialog.Dialog>
}

pub view VillagerDialog(entry: RegisterEntry, on.close) {
  var draft = Draft.of(entry.details)
  live decision = calls.deciding_on((entry.id, entry.details))

  fn remove() {
    question = "Remove {entry.details.name} from the register?"
    if await dialog.confirm(question, accept: "Remove", is_destructive: true) {
      await Server.villagers.remove(@decision.seen)
    }
  }

  fn unmatch(shown_email: Str) {
    (id, email) = (copy entry.id, Text(shown_email))
    is_sure = await dialog.confirm(
      "Is {email} someone else's account?",
      detail: "{entry.details.name} will be taken off every walk to come, and has to be asked again.",
      accept: "Undo the match",
      is_destructive: true,
    )
    if is_sure { await Server.matching.unmatch(id, email) }
  }

  <dialog.Dialog aria-label="Edit a villager" on.close={on.close()}>
    <form
      edits={edit @draft}
      key={entry.id}
      on.submit={
        await Server.villagers.update(entry.id, form)
        await on.close()
      }
    >
      <h2>{entry.details.name}</h2>
      <VillagerFields details={edit @draft}/>
      if entry.email is some(email) {
        <p class="row">
          <span class="muted">"Signs in as {email}"</span>
          <button type="button" class="small end" on.click={await unmatch(email)}>
            "That isn't them"
          </button>
        </p>
      }
      <footer>
        <button type="button" class="ghost danger apart" on.click={await remove()}>
          "Remove…"
        </button>
        <button type="button" on.click={on.close()}>"Cancel"</button>
        <button class="primary">"Save"</button>
      </footer>
    </form>
  </dialog.Dialog>
}

view VillagerFields(edit details: Draft<Details>) {
  <Field label="Name" value={edit @details.name} required autocomplete="off"/>
  <Field
    label="Where to find them"
    value={edit @details.home}
    placeholder="Blue door behind the mill"
    autocomplete="off"
  />
  <Field label="Phone" type="tel" value={edit @details.phone} autocomplete="off"/>
}
