// The screens where an officer records a plot, and changes or removes one.
import calls
import editing { Draft }
import router
import widgets/combobox { Option }
import widgets/dialog
import ../../share/land { Area, Crop }
import ../../src/plots { Details, Patch }
import ../../src/villagers { RegisterEntry }
import ./area_picker { AreaPicker, EdgeFields }
import ./layout { Field, Shell }
import ./picker { DraftPicker }

view NewPlotScreen() at "/village/new" in Shell {
  live patches = await Server.plots.list()
  live register = await Server.villagers.list()
  var draft = Draft<Details>.blank()

  <title>"Record a plot"</title>
  <h1>"Record a plot"</h1>
  <form
    class="village"
    edits={edit @draft}
    key={1}
    on.submit={
      _ = await Server.plots.record(form)
      router.push("/village")
    }
  >
    <PlotFields details={edit @draft} others={@patches} register={@register}/>
  </form>
}

view PlotScreen(id: Text) at "/village/plots/{id}/edit" in Shell {
  live saved = await Server.plots.details(id)
  live patches = await Server.plots.list()
  live register = await Server.villagers.list()
  live decision = calls.deciding_on((id, @saved))
  var draft = Draft.of(@saved)

  fn remove() {
    if await dialog.confirm("Remove {@saved.name}?", accept: "Remove", is_destructive: true) {
      await Server.plots.remove(@decision.seen)
      router.replace("/village")
    }
  }

  <title>{@saved.name}</title>
  <header>
    <hgroup>
      <h1>{@saved.name}</h1>
      <p>"A new holder or new edges can release places on walks to come, and reopen them."</p>
    </hgroup>
    <button class="ghost danger" on.click={await remove()}>"Remove this plot"</button>
  </header>
  <form
    class="village"
    edits={edit @draft}
    key={id}
    on.submit={
      await Server.plots.update(id, form)
      router.push("/village")
    }
  >
    <PlotFields
      details={edit @draft}
      others={@patches.filter(it => it.id != id)}
      register={@register}
    />
  </form>
}

view PlotFields(edit details: Draft<Details>, others: List<Patch>, register: List<RegisterEntry>) {
  live people = register.map(entry => Option { value: entry.id, label: entry.details.name })

  <AreaPicker
    area={@details.area.value()}
    crop={@details.crop.value() else :maize}
    others={others}
    on.pick={@details.area.set(value)}
  />
  <div class="stack">
    <Field label="Name" value={edit @details.name} required autocomplete="off"/>
    <DraftPicker label="Holder" chosen={edit @details.holder_id} options={@people}/>
    <label>
      "Used for"
      <select value={edit @details.crop}>
        for crop in Crop.all { <option value={crop.name}>{crop.label}</option> }
      </select>
    </label>
    <EdgeFields area={edit @details.area}/>
    <div class="row">
      <button class="primary">"Save"</button>
      <button type="button" on.click={router.push("/village")}>"Cancel"</button>
    </div>
  </div>
}
