import test_tabs
import server/scenarios { TestClient }
import ./account { signed_in }
import ./main { play }
import ./plots

// Signs the officer in, and has her load the sample.
pub fn sample_officer() -> TestClient {
  officer = signed_in("admin")
  officer.send(Server.sample.load())
  officer
}

test "the officer loads the sample from the first screen, and only once" with scenarios, test_tabs {
  play(() => {
    officer = signed_in("admin")
    tab = officer.open_tab("/")
    tab.click("Load the sample village")
    expect not tab.is_visible("Load the sample village")
    expect officer.send(Server.plots.list()).size == 18
    expect officer.send(Server.villagers.list()).size == 20
    expect officer.send(Server.sample.load()) fails e and e.message.contains("register is empty")
  })
}
