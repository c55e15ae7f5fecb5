// The whole village's map, and its plots as a table.
import icons { Icon }
import locale
import extra/data_table
import extra/zoomable { Zoomable }
import ../../src/matching
import ../../src/standings { Tally }
import ./backlog_lists { BacklogLists }
import ./layout { Shell }
import ./patchwork { Bush, Land, LandName, Sun }
import ./sketch
import ./sketch { whole_village }
import ./standing_marks { MapSign, SignLegend, StatusBadge }
import ./wording

view VillageScreen() at "/village" in Shell {
  live tallies = await Server.standings.list()
  live me = await Server.matching.me()
  live patches = @tallies.map(tally => copy tally.patch)
  live settled = @tallies.count(tally => tally.status is :settled)
  live mine = @patches.filter(patch => patch.is_mine).map(patch => Text(patch.name))

  <title>"The village"</title>
  <header>
    <hgroup>
      <h1>"The village"</h1>
      <p>
        "{@patches.size.with_noun("plot", "plots")} recorded."
        if not @mine.is_empty() { " You hold {locale.list(@mine)}, outlined in blue." }
      </p>
    </hgroup>
    if @me.is_officer {
      <a class="button primary" href="/village/new"><Icon name={icons.plus}/>"Record a plot"</a>
    }
  </header>
  <div class="village standings">
    <div class="stack">
      <p role="status" class="alert">
        "{@settled} of {@patches.size.with_noun("plot", "plots")} settled."
      </p>
      <Zoomable label="Map of the village" class="village-map">
        <VillageMap tallies={@tallies}/>
      </Zoomable>
      <SignLegend/>
    </div>
    <PlotTable tallies={@tallies}/>
  </div>
  if @me.is_officer { <BacklogLists/> }
}

view VillageMap(tallies: List<Tally>) {
  live patches = tallies.map(tally => copy tally.patch)

  <svg class="map" viewBox={whole_village.view_box()} role="img" aria-label="The village's plots">
    <Bush frame={whole_village}/>
    for patch in @patches { <Land crop={patch.crop} area={patch.area}/> }
    for tally in tallies if tally.status is not :open key tally.patch.id {
      <polygon class="wash {tally.status.name}" points={sketch.outline(tally.patch.area)}/>
    }
    for patch in @patches if patch.is_mine {
      <polygon class="mine" points={sketch.outline(patch.area)}/>
    }
    <Sun frame={whole_village}/>
    for patch in @patches { <LandName patch={patch}/> }
    for tally in tallies key tally.patch.id {
      <MapSign area={tally.patch.area} status={tally.status}/>
    }
  </svg>
}

view PlotTable(tallies: List<Tally>) {
  live columns = [
    data_table.column("patch.name", "Plot", width: 100, cell_class: "wrap"),
    data_table.column("patch.holder", "Holder", width: 100, cell_class: "wrap"),
    data_table.column("status", "Standing", width: 145),
  ]
  live table = data_table.table(tallies, tally => tally.patch.id, @columns, is_paged: false)

  <div class="stack">
    <data_table.Search table={@table}/>
    <data_table.Table
      table={@table}
      label="Plots"
      empty="No plots are recorded yet."
      cards={false}
      class="plot-table"
    >
      view cell(tally, field) {
        match field {
          "patch.name" => <a class="row-link" href="/village/plots/{tally.patch.id}">
            {tally.patch.name}
          </a>
          "status" => {
            <StatusBadge status={tally.status}/>
            <small class="sides-agreed">{wording.sides_agreed(tally.agreed, tally.sides)}</small>
          }
          else => "{@table.cell_text(tally, field)}"
        }
      }
    </data_table.Table>
  </div>
}
