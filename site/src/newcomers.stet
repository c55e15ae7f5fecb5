// An account that's waiting to be matched to the register, as its owner and an officer see it.
import icons { Icon }
import widgets/combobox { Option }
import ../../src/matching { Newcomer }
import ../../src/villagers { RegisterEntry }
import ./picker { Picker }

pub view WaitingRoom() {
  task live { await Server.follow_changes() }

  <main class="flow narrow">
    <div class="card stack">
      <Icon name={icons.sprout} class="large-icon"/>
      <h1>"Nearly there"</h1>
      <p>
        "The field officer has to find your name in the village register, so that you're offered the roles that fit your land. Let her know that you've joined. This page will move on by itself."
      </p>
      <div class="row">
        <a href="/account">"Your account"</a>
        <button class="end" on.click={Server.sign_out("/")}>"Sign out"</button>
      </div>
    </div>
  </main>
}

pub view Newcomers(newcomers: List<Newcomer>, entries: List<RegisterEntry>) {
  live options = entries
    .filter(entry => entry.email is none)
    .map(entry => Option { value: entry.id, label: entry.details.name })

  <div class="card stack">
    <hgroup>
      <h2>"Waiting to be matched"</h2>
      <p>
        "Make sure in person that the account is theirs, since they'll act for that name's land."
      </p>
    </hgroup>
    <ul class="list">
      for newcomer in newcomers { <NewcomerRow newcomer={newcomer} options={@options}/> }
    </ul>
  </div>
}

view NewcomerRow(newcomer: Newcomer, options: List<Option>) {
  <li class="newcomer">
    <div>{newcomer.name} <small>{newcomer.email}</small></div>
    // allow(unchecked-edit): This only adds a match, and the server refuses to replace one.
    <form class="row" on.submit={await Server.matching.recognize(newcomer.account_id, form)}>
      <Picker label="Who is {newcomer.name}?" name="villager_id" options={options}/>
      <button aria-label="Match {newcomer.email}">"Match"</button>
      <button
        type="button"
        class="ghost"
        aria-label="Add {newcomer.email} as new"
        on.click={await Server.matching.add_as_new(newcomer.account_id)}
      >
        "Add as new"
      </button>
    </form>
  </li>
}

// Tells an officer, on her first screen, that someone is waiting.
pub view NewcomersAlert() {
  live waiting = Server.matching.newcomers()
  live count = @waiting?.size else 0

  if @count > 0 {
    <p class="alert">
      <a href="/villagers">
        "{@count.with_noun("new account is", "new accounts are")} waiting to be matched"
      </a>
    </p>
  }
}
