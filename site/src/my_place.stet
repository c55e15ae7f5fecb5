// The viewer's own place on a walk, with a button for each role that the server offers them.
import calls
import icons { Icon }
import widgets/dialog
import ../../src/places
import ../../src/roster { Role }
import ../../src/walks { Options, Sheet }
import ./wording

pub view MyPlace(sheet: Sheet, mine: Options) {
  live decision = calls.deciding_on(sheet.appointment)

  // Both ways of leaving a place ask first if the walk can't do without it.
  fn is_sure() -> Bool {
    if mine.role is none | some(:onlooker) { return true }
    await dialog.confirm(
      "Give up your place at {sheet.plot.name}?",
      detail: "The walk won't be ready until that place is filled again.",
      accept: "Give it up",
      decline: "Keep it",
      is_destructive: true,
    )
  }

  fn sign_up(role: Role) {
    instead_of = copy mine.role
    if await is_sure() {
      await Server.places.sign_up(@decision.seen, role, instead_of)
    }
  }

  <div class="stack my-place" tabindex="-1">
    if mine.role is some(role) {
      <p class="success going">
        <Icon name={icons.circle_check}/>"You're coming as {wording.role(role)}."
      </p>
    } else {
      <p>{invitation(sheet, mine)}</p>
    }
    <div class="row">
      for role in mine.offers key role {
        label = offer(role, is_switch: mine.role is not none)
        <button
          class.primary={role is :holder | :neighbor}
          aria-label="{label}: {sheet.plot.name}"
          on.click={await sign_up(role)}
        >
          {label}
        </button>
      }
      if mine.role is some(role) {
        <button
          aria-label="Withdraw: {sheet.plot.name}"
          on.click={if await is_sure() { await Server.places.withdraw(sheet.id, role) }}
        >
          "Withdraw"
        </button>
      }
    </div>
  </div>
}

table offer(role: Role, is_switch: Bool) -> Str {
  :holder   | _     => "Come as the holder"
  :neighbor | _     => "Come as a neighbor"
  :witness  | false => "Be the witness"
  :witness  | true  => "Witness instead"
  :onlooker | false => "Look on"
  :onlooker | true  => "Look on instead"
}

// Says why they're offered what they are.
fn invitation(sheet: Sheet, mine: Options) -> Text {
  match mine.standing {
    :holder => "This is your plot, so the walk needs you."
    :neighbor => "Your land is along its side, so the walk needs you."
    :at_corner if mine.offers.is_empty() =>
      "Your land meets it at a corner, so you can't witness. There's no room to look on."
    :at_corner => "Your land meets it at a corner, so you can't witness."
    :independent if mine.offers.is_empty() => "Every place that you could take is filled."
    :independent if sheet.witness is none => "You hold no land here, so you could be its witness."
    :independent => "You're welcome to come and watch."
  }
}

// Whether the walk is waiting for the viewer in particular.
pub fn needs_me(sheet: Sheet) -> Bool {
  sheet.mine is some(mine) and mine.offers.any(role => role is :holder | :neighbor)
}
