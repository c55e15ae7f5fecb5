// A villager's messages, which stay at the top of their first screen until they're dismissed.
import icons { Icon }
import ../../src/news { Item }
import ./wording

pub view NewsList(items: List<Item>) {
  <ul class="card list news" aria-label="Messages" tabindex="-1">
    for item in items {
      <li>
        <Icon name={icons.bell}/>
        <p>{sentence(item)}</p>
        <button
          class="small"
          aria-label="Dismiss: {sentence(item)}"
          on.click={await Server.news.dismiss(item.id)}
        >
          "Got it"
        </button>
      </li>
    }
  </ul>
}

fn sentence(item: Item) -> Text {
  walk = "{item.plot_name} on {wording.start(item.when)}"
  whole = "{item.plot_name} on {wording.meeting(item.when, item.meeting_place)}"
  match item.event {
    :signed_up(role) => "The officer signed you up as {wording.role(role)} for {whole}."
    :taken_off => "The officer took you off {whole}."
    :released => "The land records changed, so you no longer have your place at {whole}."
    :moved => "{item.plot_name} is now on {wording.day_and_hours(item.when)}, meeting at {item.meeting_place}. Sign up again if you can come."
    :new_meeting_place => "There's a new meeting place for {walk}: {item.meeting_place}."
    :canceled => "The walk of {walk} is canceled."
  }
}
