// Those who haven't heard that a walk has changed, with what to tell each of them.
import calls
import widgets/toasts
import ../../src/untold { ShownPersonToTell }
import ./contact_lines { ContactLines }
import ./wording

pub view PeopleToTell(entries: List<ShownPersonToTell>) {
  <div class="card stack to-tell" class.is-urgent={not entries.is_empty()} tabindex="-1">
    <hgroup>
      <h2>"People to tell"</h2>
      if entries.is_empty() {
        <p>"There's nobody to tell."</p>
      } else {
        <p>"Their walks have changed, and no message could reach them."</p>
      }
    </hgroup>
    if not entries.is_empty() {
      <ul class="list">
        for entry in entries key (entry.edition.walk_id, entry.edition.villager_id) {
          <EntryRow entry={entry}/>
        }
      </ul>
    }
  </div>
}

view EntryRow(entry: ShownPersonToTell) {
  live decision = calls.deciding_on(entry.edition)

  // The row goes once this is saved, so a toast says which it was.
  fn mark_told() {
    done = "{entry.name} has been told about {entry.plot_name}."
    await Server.untold.mark_told(@decision.seen)
    toasts.show(done, kind: :success)
  }

  <li>
    <div class="stack who">
      <h3>{entry.name}</h3>
      <ContactLines home={entry.home} phone={entry.phone}/>
    </div>
    <div class="stack what">
      <strong>
        if entry.actual is none {
          {entry.plot_name}
        } else {
          <a href="/walks/{entry.edition.walk_id}">{entry.plot_name}</a>
        }
      </strong>
      <p class="muted expected">
        "Expects {wording.day_and_hours(entry.expected.when)}, at {entry.expected.meeting_place}."
      </p>
      <p class="actual">{what_is_true(entry)}</p>
    </div>
    <button
      class="small"
      aria-label="Told {entry.name} about {entry.plot_name}"
      on.click={await mark_told()}
    >
      "Told"
    </button>
  </li>
}

fn what_is_true(entry: ShownPersonToTell) -> Text {
  actual = entry.actual else return "It's canceled."
  var said = List<Text>()
  if actual.when != entry.expected.when {
    said.push("It's been moved to {wording.day_and_hours(actual.when)}.")
  }

  if entry.is_over {
    said.push("It's already over.")
  } else if actual.meeting_place != entry.expected.meeting_place {
    said.push("The meeting place is now {actual.meeting_place}.")
  }

  if entry.is_released {
    said.push("The land records changed, so their place was released.")
  } else {
    if actual == entry.expected { said.push("It was changed, and then changed back.") }
    said.push(
      if entry.edition.has_place {
        "They keep their place."
      } else {
        "They're no longer signed up."
      }
    )
  }

  said.join(" ")
}
