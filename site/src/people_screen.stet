// The staff's list of accounts. For anyone else the query is refused, and they get the error page.
import widgets/dialog
import ../../src/account
import ../../src/people { Person }
import ../../src/roles { AccountRole }
import ./layout { Field, Shell }

table title_of(role: AccountRole) -> Str {
  :member => "villager"
  :staff  => "officer"
  :admin  => "lead officer"
}

view PeopleScreen() at "/people" in Shell {
  live everyone = await Server.people.list()
  live is_admin = await Server.account.is_admin()

  <title>"Accounts"</title>
  <h1>"Accounts"</h1>
  <ul class="list">
    for person in @everyone { <PersonRow person={person} is_admin={@is_admin}/> }
  </ul>
  <h2>"Invite someone"</h2>
  <form
    class="card short-form"
    on.submit={
      await Server.people.invite(form)
      form.reset()
    }
  >
    <Field label="Their name" name="name" required autocomplete="off"/>
    <Field label="Their email" name="email" type="email" required autocomplete="off"/>
    <label>
      "Their role"
      <select name="role">
        for role in AccountRole.all.filter(it => @is_admin or it is :member) key role {
          <option value={role}>{title_of(role)}</option>
        }
      </select>
    </label>
    if @is_admin {
      <p class="muted">"A lead officer can demote or disable any other, including you."</p>
    }
    <button class="primary">"Invite"</button>
  </form>
}

view PersonRow(person: Person, is_admin: Bool) {
  fn set_disabled(is_disabled: Bool) {
    if is_disabled and person.villager_name is some(name) {
      is_sure = await dialog.confirm(
        "Disable {person.email}?",
        detail: "{name} will be taken off every walk that isn't over. Enabling the account won't give those places back.",
        accept: "Disable the account",
        is_destructive: true,
      )
      if not is_sure { return }
    }

    await Server.people.set_disabled(person.id, is_disabled)
  }

  <li tabindex="-1">
    <div>
      "{person.name} ({person.email})"
      <small>
        {title_of(person.role)}
        if person.is_invited { ", invited" }
      </small>
    </div>
    if person.may_change {
      for role in AccountRole.all.filter(it => is_admin and it != person.role) key role {
        <button
          aria-label="Make {person.email} {title_of(role)}"
          on.click={await Server.people.set_role(person.id, role)}
        >
          "Make {title_of(role)}"
        </button>
      }
      verb = if person.is_disabled { "Enable" } else { "Disable" }
      <button
        aria-label="{verb} {person.email}"
        on.click={await set_disabled(not person.is_disabled)}
      >
        {verb}
      </button>
      if person.is_invited {
        <button
          aria-label="Delete {person.email}"
          on.click={await Server.people.withdraw(person.id)}
        >
          "Delete"
        </button>
      }
    }
  </li>
}
