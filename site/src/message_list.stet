// A villager's messages, which stay at the top of their first screen until they're dismissed.
import calls
import icons { Icon }
import ../../src/news { Inbox, ShownMessage, ShownOldMessage }
import ./wording

pub view MessageList(inbox: Inbox) {
  <ul class="card list messages" aria-label="Messages" tabindex="-1">
    for message in inbox.items { <MessageRow message={message}/> }
    for message in inbox.old_items {
      <Row text={old_sentence(message)} on.dismiss={await Server.news.dismiss_old(message.id)}/>
    }
  </ul>
}

view MessageRow(message: ShownMessage) {
  live decision = calls.deciding_on(message)

  <Row text={sentences(message)} on.dismiss={await Server.news.dismiss(@decision.seen)}/>
}

view Row(text: Text, on.dismiss) {
  <li>
    <Icon name={icons.bell}/>
    <p>{text}</p>
    <button class="small" aria-label="Dismiss: {text}" on.click={await on.dismiss()}>
      "Got it"
    </button>
  </li>
}

fn sentences(message: ShownMessage) -> Text {
  match message.stage {
    :canceled => "The walk of {message.plot_name} on {wording.start(message.when)} is canceled."
    :over => "{headline(message)} It's over."
    :to_come if message.event is :moved | :new_meeting_place =>
      "{headline(message)} {own_place(message)}"
    :to_come => headline(message)
  }
}

// What was done to their place is left out once that's no longer how it stands.
fn headline(message: ShownMessage) -> Text {
  ShownMessage { plot_name, when, meeting_place, .. } = message
  walk = "{plot_name} on {wording.meeting(when, meeting_place)}"
  match (message.event, message.role) {
    (:moved, _) =>
      "{plot_name} is now on {wording.day_and_hours(when)}, meeting at {meeting_place}."
    (:new_meeting_place, _) =>
      "There's a new meeting place for {plot_name} on {wording.start(when)}: {meeting_place}."
    (:signed_up(given), some(role)) if given == role =>
      "The officer signed you up as {wording.role(role)} for {walk}."
    (_, some(role)) => "You're signed up as {wording.role(role)} for {walk}."
    (:taken_off, none) => "The officer took you off {walk}."
    (:released, none) => "The land records changed, so you no longer have your place at {walk}."
    (_, none) => "You no longer have a place at {walk}."
  }
}

fn own_place(message: ShownMessage) -> Text {
  match message.role {
    some(role) => "You're signed up as {wording.role(role)}."
    none if message.event is :moved => "Sign up again if you can come."
    none => "You no longer have a place on it."
  }
}

// It reads as it did when it was sent.
fn old_sentence(message: ShownOldMessage) -> Text {
  walk = "{message.plot_name} on {wording.start(message.when)}"
  match message.event {
    :signed_up(role) => "The officer signed you up as {wording.role(role)} for {walk}."
    :taken_off => "The officer took you off {walk}."
    :released => "The land records changed, so you no longer have your place at {walk}."
    :moved => "{message.plot_name} is now on {wording.day_and_hours(message.when)}. Sign up again if you can come."
    :new_meeting_place => "There's a new meeting place for {walk}: {message.meeting_place}."
    :canceled => "The walk of {walk} is canceled."
  }
}
