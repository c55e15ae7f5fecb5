import icons { Icon }
import ../../src/sample
import ../../src/villagers

// What an officer sees until the first plot is recorded.
pub view FirstSteps() {
  live register = Server.villagers.list()

  <div class="card stack">
    <Icon name={icons.sun} class="large-icon"/>
    <h2>"Start with the village"</h2>
    <ol>
      <li><a href="/villagers">"Add the villagers"</a>" to the register."</li>
      <li><a href="/village">"Record their plots"</a>" on the map."</li>
      <li>"Schedule a walk, and watch its edges turn green."</li>
    </ol>
    if @register?.is_empty() == true {
      <div class="row">
        <button class="primary" on.click={await Server.sample.load()}>
          "Load the sample village"
        </button>
        <span class="muted">"Mwangaza is made up, for trying the app. It can't be unloaded."</span>
      </div>
    }
  </div>
}
