// The officers' register of villagers.
import icons { Icon }
import extra/data_table
import ../../src/matching
import ../../src/villagers { RegisterEntry }
import ./layout { Shell }
import ./newcomers { Newcomers }
import ./villager_forms { NewVillagerDialog, VillagerDialog }

view VillagersScreen() at "/villagers" in Shell {
  live entries = await Server.villagers.list()
  live newcomers = await Server.matching.newcomers()
  var is_adding = false
  var editing_id: Text? = none

  <title>"Villagers"</title>
  <header>
    <hgroup>
      <h1>"Villagers"</h1>
      <p>"Only officers can see this register."</p>
    </hgroup>
    <button class="primary" on.click={@is_adding = true}>
      <Icon name={icons.plus}/>
      "Add a villager"
    </button>
  </header>
  if not @newcomers.is_empty() { <Newcomers newcomers={@newcomers} entries={@entries}/> }
  <Register entries={@entries} on.choose={@editing_id = value}/>
  if @is_adding { <NewVillagerDialog on.close={@is_adding = false}/> }
  if @entries.first_where(entry => entry.id == @editing_id) is some(entry) {
    <VillagerDialog entry={entry} on.close={@editing_id = none}/>
  }
}

view Register(entries: List<RegisterEntry>, on.choose: Text) {
  live columns = [
    data_table.column("details.name", "Name"),
    data_table.column("details.home", "Where to find them", cell_class: "wrap"),
    data_table.column("details.phone", "Phone", sortable: false),
    data_table.column("email", "Account"),
    data_table.actions_column("Actions", width: 80),
  ]
  live table = data_table.table(entries, entry => entry.id, @columns)

  <data_table.DataTable table={@table} label="Villagers" empty="Nobody is in the register yet.">
    view cell(entry, field) {
      if field == "actions" {
        <button
          class="ghost small"
          aria-label="Edit {entry.details.name}"
          on.click={on.choose(entry.id)}
        >
          "Edit"
        </button>
      } else if field == "email" and entry.email is none {
        <span class="muted">"None"</span>
      } else {
        "{@table.cell_text(entry, field)}"
      }
    }
  </data_table.DataTable>
}
