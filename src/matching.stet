// Matching accounts to the register. If people chose their own names there, a holder could open a
// second account and witness their own walk.
import calls
import server/backend { Staff, Tx, User }
import ./access
import ./account
import ./messages
import ./places
import ./places { place_of }
import ./roles { AccountRole }
import ./state { database, Match, State }
import ./villagers { Details }

pub data Me { villager_id: Text?, is_officer: Bool }

export query me(user: User, db: State) -> Me {
  viewer = access.viewer(db, user)
  Me { villager_id: viewer.villager_id, is_officer: viewer.is_officer }
}

pub data Newcomer { key account_id: Text, name: Text, email: Text }

export query newcomers(_: Staff) -> List<Newcomer> {
  db = database.state()
  waiting = database.members().list().items.filter(member => {
    member.role == AccountRole.member.rank()
      and not member.disabled
      and not db.matches.has(member.id)
  })

  waiting.map(member => Newcomer {
    account_id: member.id,
    name: account.name_of(db, member.id),
    email: member.name,
  })
}

export mutation recognize(
  officer: Staff,
  edit db: State,
  edit tx: Tx,
  account_id: Text,
  villager_id: Text,
) {
  // The account gets the name that the officer chose, and nobody loses theirs.
  claim if succeeds {
    old db.matches.row(account_id) is none
      and db.matches.row(account_id)?.villager_id == villager_id
      and db.matches.differs_only_at(old db.matches, account_id)
  }

  claim if (old tx).members.get(account_id)?.disabled == true { fails }

  check_unmatched(db, account_id)
  villager = access.villager(db, officer, villager_id)
  if db.account_of(villager_id) is not none {
    fail calls.invalid("{villager.name} already has an account.")
  }

  // The villager would keep places that disabling their account has to release.
  if tx.members.get(account_id)?.disabled == true {
    fail calls.invalid("That account has been disabled.")
  }

  db.matches.insert(account_id, Match { villager_id })
}

// For someone who isn't in the register. They go in under the name that they gave.
export mutation add_as_new(_: Staff, edit db: State, edit tx: Tx, account_id: Text) {
  check_unmatched(db, account_id)
  name = db.names.get(account_id) else never
  villager_id = tx.new_id()
  villagers.save(edit db, villager_id, Details { name })
  db.matches.insert(account_id, Match { villager_id })
}

// Someone else may have taken the villager's places in their name, so those are released. `email`
// is the one that the officer saw, so a screen that's out of date can't undo a newer match.
export mutation unmatch(_: Staff, edit db: State, edit tx: Tx, villager_id: Text, email: Text) {
  // No walk to come still counts on what the account said.
  claim every account_id: Text, walk_id: Text {
    if succeeds
        and (old db).matches.row(account_id)?.villager_id == villager_id
        and db.walks.row(walk_id) is some(walk)
        and tx.now < walk.ends {
      not walk.roster.places.has(villager_id)
    }
  }

  claim every walk_id: Text, id: Text {
    if id != villager_id { place_of(db, walk_id, id) == place_of(old db, walk_id, id) }
  }

  account_id = db.account_of(villager_id) else return
  if tx.members.get(account_id)?.name != email {
    fail calls.invalid("They've just been matched to another account.")
  }

  db.matches.remove(account_id)
  places.release_all(edit db, tx.now, villager_id)
  messages.forget(edit db, villager_id)
}

fn check_unmatched(db: State, account_id: Str) {
  if not db.names.has(account_id) { fail calls.not_found("That account no longer exists.") }
  if db.matches.get(account_id) is some(matched) {
    fail calls.invalid(
      "That account is already matched to {db.villager_name(matched.villager_id)}."
    )
  }
}
