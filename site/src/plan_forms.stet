// The dialogs in which an officer schedules a walk, and changes or cancels one.
import calls
import editing { Draft }
import router
import time
import widgets/combobox { Option }
import widgets/dialog
import ../../src/plots { Patch }
import ../../src/scheduling { Plan }
import ./layout { Field }
import ./picker { Picker }

// The officer picks a plot from `village`, unless one is `chosen` already.
pub view NewWalkDialog(
  today: time.Date,
  village: List<Patch> = [],
  chosen: Patch? = none,
  on.close,
) {
  var draft = Draft<Plan>.blank().preset((edit plan) => {
    plan.day.set(today.plus_days(1) else today)
    plan.at.set(time.TimeOfDay { hour: 8, minute: 0, second: 0, ms: 0 })
  })

  live options = village.map(plot => Option { value: plot.id, label: plot.name })

  <dialog.Dialog aria-label="Schedule a walk" on.close={on.close()}>
    <form
      edits={edit @draft}
      key={1}
      on.submit={
        id = await Server.scheduling.schedule(form)
        router.push("/walks/{id}")
      }
    >
      if chosen is some(plot) {
        <h2>"Schedule a walk of {plot.name}"</h2>
        <input type="hidden" name="plot_id" value={plot.id}/>
      } else {
        <h2>"Schedule a walk"</h2>
        <Picker label="Plot" name="plot_id" options={@options}/>
      }
      <PlanFields plan={edit @draft}/>
      <footer>
        <button type="button" on.click={on.close()}>"Close"</button>
        <button class="primary">"Schedule"</button>
      </footer>
    </form>
  </dialog.Dialog>
}

pub view ChangeWalkDialog(walk_id: Text, on.close) {
  live saved = Server.scheduling.plan(walk_id)

  <dialog.Dialog aria-label="Change this walk" on.close={on.close()}>
    if @saved is some(plan) {
      <ChangeForm walk_id={walk_id} saved={plan} on.close={on.close()}/>
    }
  </dialog.Dialog>
}

view ChangeForm(walk_id: Text, saved: Plan, on.close) {
  var draft = Draft.of(saved)
  live decision = calls.deciding_on((walk_id, saved))
  live is_moved = @draft.day.value() != saved.day
    or @draft.at.value() != saved.at
    or @draft.minutes.value() != saved.minutes

  fn cancel_walk() {
    is_sure = await dialog.confirm(
      "Cancel this walk?",
      detail: "Those who have signed up get a message. Any who can't sign in are listed under Doors, for you to tell.",
      accept: "Cancel it",
      decline: "Keep it",
      is_destructive: true,
    )
    if not is_sure { return }
    await Server.scheduling.cancel(@decision.seen)
    router.replace("/")
  }

  <form
    edits={edit @draft}
    key={walk_id}
    on.submit={
      await Server.scheduling.update(walk_id, form)
      await on.close()
    }
  >
    <h2>"Change this walk"</h2>
    <PlanFields plan={edit @draft}/>
    if @is_moved {
      <p class="alert warning" role="status">
        "A new time clears the roster, and everyone has to sign up again."
      </p>
    }
    <footer>
      <button type="button" class="ghost danger apart" on.click={await cancel_walk()}>
        "Cancel the walk"
      </button>
      <button type="button" on.click={on.close()}>"Close"</button>
      <button class="primary">"Save"</button>
    </footer>
  </form>
}

view PlanFields(edit plan: Draft<Plan>) {
  <div class="pairs">
    <Field label="Day" type="date" value={edit @plan.day} required/>
    <Field label="Starts at" type="time" value={edit @plan.at} required/>
    <Field label="Minutes" type="number" value={edit @plan.minutes} required/>
    <Field label="Onlookers" type="number" value={edit @plan.onlooker_limit} required/>
  </div>
  <Field label="Where to meet" value={edit @plan.meeting_place} required autocomplete="off"/>
}
