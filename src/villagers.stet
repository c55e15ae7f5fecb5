// The register of villagers, which officers keep.
import calls { Edit, Seen }
import fields
import unicode
import server/backend { Staff, Tx }
import server/private_rows { Private }
import ../share/spelling { check_readable, is_same_name }
import ./access
import ./messages
import ./people_to_tell
import ./state { Contact, database, Directions, Phone, State, UserName, Villager }

pub data Details { name: UserName, home: Directions = "", phone: Phone = "" }

// `email` is that of their account, if they have one.
pub data RegisterEntry { key id: Text, details: Details, email: Text? }

pub Details is fields.Fields
pub RegisterEntry is fields.Fields

export query list(officer: Staff) -> List<RegisterEntry> {
  db = database.state()  // A query that takes `db` can't read the accounts.
  entries = access.register(db, officer)
    .keys()
    .map(id => RegisterEntry { id, details: details_of(db, officer, id), email: email_of(db, id) })

  entries.sorted_by(entry => unicode.name_key(entry.details.name))
}

export query details(officer: Staff, db: State, id: Text) -> Details { details_of(db, officer, id) }

// Returns the new villager's id.
export mutation add(_: Staff, edit db: State, edit tx: Tx, details: Details) -> Text {
  id = tx.new_id()
  save(edit db, id, details)
  id
}

export mutation update(officer: Staff, edit db: State, id: Text, change: Edit<Details>) -> Details {
  details = change.over(details_of(db, officer, id))
  save(edit db, id, details)
  details
}

export mutation remove(officer: Staff, edit db: State, seen: Seen<(Text, Details)>) {
  id = seen.value.0
  details = details_of(db, officer, id)
  seen.check_unchanged((id, details))
  if db.plots_held_by(id).first() is some(plot) {
    fail calls.invalid("{details.name} holds {plot.name}, so has to stay in the register.")
  }

  if db.walks_naming(id).first() is some(walk) {
    fail calls.invalid(
      "The walk of {walk.plot_name()} names {details.name}, who has to stay in the register."
    )
  }

  if db.version_naming(id) is some(version) {
    plot = version.outcome.survey.plot
    fail calls.invalid(
      "An outcome of {plot.name} names {details.name}, who has to stay in the register."
    )
  }

  db.villagers.remove(id)
  db.contacts.remove(id)
  messages.forget(edit db, id)
  people_to_tell.forget(edit db, id)
  if db.account_of(id) is some(account_id) { db.matches.remove(account_id) }
}

fn details_of(db: State, officer: Staff, id: Str) -> Details {
  villager = access.villager(db, officer, id)
  Contact { home, phone } = access.contact(db, officer, id)
  Details { name: villager.name, home, phone }
}

fn email_of(db: State, id: Str) -> Text? { database.members().get(try db.account_of(id))?.name }

// A roster shows only names, so two that are the same would send the officer to the wrong door.
pub fn save(edit db: State, id: Str, details: Details) {
  Details { name, home, phone } = details
  check_readable(name)
  namesake = db.villagers.all()
    .to_list()
    .first_where(((other_id, other)) => { other_id != id and is_same_name(other.name, name) })

  if namesake is some((_, other)) {
    fail calls.invalid(
      "{other.name} is already in the register. If this is someone else, add a word that tells them apart.",
      field: "name",
    )
  }

  db.villagers.put(id, Villager { name })
  db.contacts.put(id, Private(id, Contact { home, phone }))
}
