// A villager's messages, which stay at the top of their first screen until they're dismissed.
import calls
import icons { Icon }
import ../../src/news { Inbox, Item, OldItem }
import ./wording

pub view NewsList(inbox: Inbox) {
  <ul class="card list news" aria-label="Messages" tabindex="-1">
    for item in inbox.items { <NewsRow item={item}/> }
    for item in inbox.old_items {
      <Row text={old_sentence(item)} on.dismiss={await Server.news.dismiss_old(item.id)}/>
    }
  </ul>
}

view NewsRow(item: Item) {
  live decision = calls.deciding_on(item)

  <Row text={sentences(item)} on.dismiss={await Server.news.dismiss(@decision.seen)}/>
}

view Row(text: Text, on.dismiss) {
  <li>
    <Icon name={icons.bell}/>
    <p>{text}</p>
    <button class="small" aria-label="Dismiss: {text}" on.click={await on.dismiss()}>
      "Got it"
    </button>
  </li>
}

fn sentences(item: Item) -> Text {
  match item.stage {
    :canceled => "The walk of {item.plot_name} on {wording.start(item.when)} is canceled."
    :over => "{headline(item)} It's over."
    :to_come if item.event is :moved | :new_meeting_place => "{headline(item)} {own_place(item)}"
    :to_come => headline(item)
  }
}

// What was done to their place is left out once that's no longer how it stands.
fn headline(item: Item) -> Text {
  Item { plot_name, when, meeting_place, .. } = item
  walk = "{plot_name} on {wording.meeting(when, meeting_place)}"
  match (item.event, item.role) {
    (:moved, _) =>
      "{plot_name} is now on {wording.day_and_hours(when)}, meeting at {meeting_place}."
    (:new_meeting_place, _) =>
      "There's a new meeting place for {plot_name} on {wording.start(when)}: {meeting_place}."
    (:signed_up(given), some(role)) if given == role =>
      "The officer signed you up as {wording.role(role)} for {walk}."
    (_, some(role)) => "You're signed up as {wording.role(role)} for {walk}."
    (:taken_off, none) => "The officer took you off {walk}."
    (:released, none) => "The land records changed, so you no longer have your place at {walk}."
    (_, none) => "You no longer have a place at {walk}."
  }
}

fn own_place(item: Item) -> Text {
  match item.role {
    some(role) => "You're signed up as {wording.role(role)}."
    none if item.event is :moved => "Sign up again if you can come."
    none => "You no longer have a place on it."
  }
}

// It reads as it did when it was sent.
fn old_sentence(item: OldItem) -> Text {
  walk = "{item.plot_name} on {wording.start(item.when)}"
  match item.event {
    :signed_up(role) => "The officer signed you up as {wording.role(role)} for {walk}."
    :taken_off => "The officer took you off {walk}."
    :released => "The land records changed, so you no longer have your place at {walk}."
    :moved => "{item.plot_name} is now on {wording.day_and_hours(item.when)}. Sign up again if you can come."
    :new_meeting_place => "There's a new meeting place for {walk}: {item.meeting_place}."
    :canceled => "The walk of {walk} is canceled."
  }
}
