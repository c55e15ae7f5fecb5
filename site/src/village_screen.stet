// The whole village's map, and its plots as a table.
import icons { Icon }
import locale
import extra/data_table
import extra/zoomable { Zoomable }
import ../../src/matching
import ../../src/plots { Patch }
import ./layout { Shell }
import ./patchwork { Bush, Land, LandName, Sun }
import ./sketch
import ./sketch { whole_village }

view VillageScreen() at "/village" in Shell {
  live patches = await Server.plots.list()
  live me = await Server.matching.me()
  live mine = @patches.filter(patch => patch.is_mine).map(patch => Text(patch.name))

  <title>"The village"</title>
  <header>
    <hgroup>
      <h1>"The village"</h1>
      <p>
        "{@patches.size.with_noun("plot", "plots")} recorded."
        if not @mine.is_empty() { " You hold {locale.list(@mine)}, outlined in blue." }
      </p>
    </hgroup>
    if @me.is_officer {
      <a class="button primary" href="/village/new"><Icon name={icons.plus}/>"Record a plot"</a>
    }
  </header>
  <div class="village">
    <Zoomable label="Map of the village" class="village-map">
      <VillageMap patches={@patches}/>
    </Zoomable>
    <PlotTable patches={@patches} may_edit={@me.is_officer}/>
  </div>
}

view VillageMap(patches: List<Patch>) {
  <svg class="map" viewBox={whole_village.view_box()} role="img" aria-label="The village's plots">
    <Bush frame={whole_village}/>
    for patch in patches { <Land crop={patch.crop} area={patch.area}/> }
    for patch in patches if patch.is_mine {
      <polygon class="mine" points={sketch.outline(patch.area)}/>
    }
    <Sun frame={whole_village}/>
    for patch in patches { <LandName patch={patch}/> }
  </svg>
}

view PlotTable(patches: List<Patch>, may_edit: Bool) {
  live columns = [data_table.column("name", "Plot"), data_table.column("holder", "Holder")]
  live table = data_table.table(patches, patch => patch.id, @columns, is_paged: false)

  <div class="stack">
    <data_table.Search table={@table}/>
    <data_table.Table
      table={@table}
      label="Plots"
      empty="No plots are recorded yet."
      cards={false}
      class="plot-table"
    >
      view cell(patch, field) {
        if field == "name" and may_edit {
          <a class="row-link" href="/village/plots/{patch.id}">{patch.name}</a>
        } else {
          "{@table.cell_text(patch, field)}"
        }
      }
    </data_table.Table>
  </div>
}
