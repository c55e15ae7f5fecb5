// The officers' register of villagers.
import ../../src/villagers
import ./layout { Shell }

view VillagersScreen() at "/villagers" in Shell {
  live entries = await Server.villagers.list()

  <title>"Villagers"</title>
  <h1>"Villagers"</h1>
  <ul class="list">
    for entry in @entries { <li>{entry.name}</li> }
  </ul>
}
