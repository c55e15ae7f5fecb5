// What staff and admins do to other people's accounts. Each can change those of a lower rank, and
// admins can also demote or disable each other. Nobody can change their own, so an admin is always
// left.
//
// Nothing here sets a password or an address, since whoever can do that can sign in as anyone, and
// read what's private to them. People choose their own passwords, by a link that's mailed to them.
import server/backend { After, Staff, Tx }
import server/members
import server/password_reset
import ../share/spelling
import ./account
import ./account { UserName }
import ./account_mail
import ./places { place_of }
import ./roles
import ./roles { AccountRole }
import ./state { database, State }

// If the role went to whoever joined first, a stranger could take over a new server. If no admin
// can sign in, a new ADMIN_EMAIL adds another, who can then disable the old ones.
pub fn add_first_admin() {
  members.add_admin_from_env_with(
    "ADMIN_EMAIL",
    "ADMIN_PASSWORD",
    database,
    AccountRole.admin.rank(),
    (draft, admin) => { draft.state.names.insert(admin.id, "Field officer") },
  )
}

// `villager_name` is the name in the register that the account is matched to, if any.
pub data Person {
  key id: Text,
  name: Text,
  email: Text,
  villager_name: Text?,
  role: AccountRole,
  is_invited: Bool,
  is_disabled: Bool,
  may_change: Bool,
}

export query list(staff: Staff) -> List<Person> {
  db = database.state()
  database.members().list().items.map(member => Person {
    id: member.id,
    name: account.name_of(db, member.id),
    email: member.name,
    villager_name: db.matches.get(member.id).map(it => db.villager_name(it.villager_id)),
    role: roles.with_rank(member.role),
    is_invited: member.invited,
    is_disabled: member.disabled,
    may_change: member.role < staff.role
      or (member.role == staff.role
        and staff.role >= AccountRole.admin.rank()
        and member.id != staff.id),
  })
}

// Adds a member, and mails them a link. Until they've used it, inviting them again sends a new one.
// Checking the mail settings needs a port, which a transaction can't use. So this returns `After`,
// and Invitation's `save` is the transaction.
export mutation invite(
  _: Staff,
  name: UserName,
  email: Text,
  role: AccountRole,
) -> After<Invitation, ()> {
  spelling.check_readable(name)
  account_mail.check_can_send()
  After(Invitation { name, email, role })
}

data Invitation { name: UserName, email: Text, role: AccountRole }

Invitation is backend.Change {
  fn save(self, staff: Staff, edit db: State, edit tx: Tx) {
    if @role is not :member { roles.check_at_least(staff.role, :admin) }
    member = password_reset.invite(edit tx, @email, members.as_staff(staff), database)
    members.set_role(edit tx, member.id, @role.rank(), members.as_staff(staff), database)
    db.names.put(member.id, @name)
  }
}

// Removes someone who hasn't accepted, which ends their link and frees their address.
export mutation withdraw(staff: Staff, edit db: State, edit tx: Tx, id: Text) {
  members.withdraw_invitation(edit tx, id, members.as_staff(staff), database)
  db.names.remove(id)
  db.matches.remove(id)
}

export mutation set_role(staff: Staff, edit _db: State, edit tx: Tx, id: Text, role: AccountRole) {
  roles.check_at_least(staff.role, :admin)
  members.set_role(edit tx, id, role.rank(), members.as_staff(staff), database)
}

// For someone who has left. They're signed out and can't sign in, and their places are released. An
// officer may then sign them up again, so a second Disable releases nothing.
export mutation set_disabled(
  staff: Staff,
  edit db: State,
  edit tx: Tx,
  id: Text,
  is_disabled: Bool,
) {
  spec leaves = is_disabled and (old tx).members.get(id)?.disabled != true
  spec theirs = (old db).matches.row(id)?.villager_id

  // No walk to come counts on someone who has just left. Every other place stays as it was.
  claim every walk_id: Text, villager_id: Text {
    is_to_come = (old db).walks.row(walk_id) is some(walk) and (old tx).now < walk.ends
    is_lost = leaves and theirs == villager_id and is_to_come
    if succeeds {
      place_of(db, walk_id, villager_id)
        == if is_lost { none } else { place_of(old db, walk_id, villager_id) }
    }
  }

  claim db.matches.contents() == (old db).matches.contents()
  claim if not leaves { identical(db, old db) }

  if is_disabled {
    was_disabled = tx.members.get(id)?.disabled == true
    members.disable(edit tx, id, members.as_staff(staff), database)
    if not was_disabled and db.matches.get(id) is some(matched) {
      places.release_all(edit db, tx.now, matched.villager_id)
    }
  } else {
    members.enable(edit tx, id, members.as_staff(staff), database)
  }
}
