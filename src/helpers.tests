// The steps that scenes share. Starting a server and signing in came with the starter, and are in
// main.tests, account.tests and people.tests.
import calls { Edit, ExportCall, Seen }
import test_tabs { BrowserTab, css }
import time
import server/scenarios { TestClient, wait }
import ../share/land { Area }
import ./account { joined, signed_in }
import ./backlog
import ./matching
import ./outcome { Report, SideReport, Verdict }
import ./outcomes { LatestVersion }
import ./places
import ./plots { Details }
import ./roster { OnlookerLimit, Role }
import ./sample
import ./scheduling { Plan }
import ./standings { Dossier }
import ./untold
import ./villagers
import ./walks { Sheet }

// ## The sample, and accounts

// Signs the officer in, and has her load the sample.
pub fn sample_officer() -> TestClient {
  officer = signed_in("admin")
  officer.send(Server.sample.load())
  officer
}

// Gives one of the sample's villagers an account.
pub fn resident(officer: TestClient, id: Str) -> TestClient { joined_as(officer, id, id) }

// Has someone join, and has the officer match them to this villager.
pub fn joined_as(officer: TestClient, name: Str, villager_id: Str) -> TestClient {
  client = joined(name)
  officer.send(Server.matching.recognize(waiting_id(officer, name), villager_id))
  client
}

pub fn waiting_id(officer: TestClient, name: Str) -> Text {
  waiting = officer.send(Server.matching.newcomers())
  copy (waiting.first_where(it => it.name == name) else panic("not waiting")).account_id
}

// ## The register

pub fn add_villager(officer: TestClient, name: Str) -> Text {
  officer.send(Server.villagers.add(villagers.Details { name, home: "{name}'s house" }))
}

pub fn rename_villager(officer: TestClient, villager_id: Str, name: Str) {
  was = officer.send(Server.villagers.details(villager_id))
  change = Edit.of(was, villagers.Details { ..was, name })
  _ = officer.send(Server.villagers.update(villager_id, change))
}

pub fn remove_villager(officer: TestClient, id: Str) {
  seen = Seen.of((Text(id), officer.send(Server.villagers.details(id))))
  officer.send(Server.villagers.remove(seen))
}

// ## Land

pub fn area(left: Int, top: Int, right: Int, bottom: Int) -> Area {
  Area { left, top, right, bottom }
}

pub fn add_plot(officer: TestClient, name: Str, holder_id: Str, area: Area) -> Text {
  officer.send(Server.plots.record(Details { name, holder_id, area }))
}

pub fn change_plot(officer: TestClient, plot_id: Str, change: fn(Details) -> Details) {
  was = officer.send(Server.plots.details(plot_id))
  _ = officer.send(Server.plots.update(plot_id, Edit.of(was, change(was))))
}

pub fn sell(officer: TestClient, plot_id: Str, buyer_id: Str) {
  change_plot(officer, plot_id, was => Details { ..was, holder_id: buyer_id })
}

pub fn redraw(officer: TestClient, plot_id: Str, block: Area) {
  change_plot(officer, plot_id, was => Details { ..was, area: block })
}

pub fn remove_plot(officer: TestClient, plot_id: Str) {
  seen = Seen.of((Text(plot_id), officer.send(Server.plots.details(plot_id))))
  officer.send(Server.plots.remove(seen))
}

// ## Walks

// A scene starts on March 1, just after 09:00.
pub fn plan_for(day: Int, hour: Int, onlooker_limit: OnlookerLimit = 2) -> Plan {
  Plan {
    day: time.Date.of(2027, 3, day) else never,
    at: time.TimeOfDay.of(hour, 0, 0) else never,
    meeting_place: "The gate",
    onlooker_limit,
  }
}

pub fn schedule_on(officer: TestClient, plot_id: Str, day: Int, hour: Int = 8) -> Text {
  officer.send(Server.scheduling.schedule(plot_id, plan_for(day, hour)))
}

// Schedules a walk for the first day, and waits until it's over. Hours have to go up by two.
pub fn walk_today(officer: TestClient, plot_id: Str, hour: Int = 10) -> Text {
  id = schedule_on(officer, plot_id, 1, hour: hour)
  wait(2h)
  id
}

pub fn replan(officer: TestClient, walk_id: Str, change: fn(Plan) -> Plan) {
  was = officer.send(Server.scheduling.plan(walk_id))
  _ = officer.send(Server.scheduling.update(walk_id, Edit.of(was, change(was))))
}

pub fn meet_at(officer: TestClient, walk_id: Str, meeting_place: Str) {
  replan(officer, walk_id, plan => Plan { ..plan, meeting_place })
}

// The day is in March.
pub fn move_to_day(officer: TestClient, walk_id: Str, day: Int) {
  replan(officer, walk_id, plan => Plan { ..plan, day: time.Date.of(2027, 3, day) else never })
}

pub fn move_to_hour(officer: TestClient, walk_id: Str, hour: Int) {
  replan(officer, walk_id, plan => Plan { ..plan, at: time.TimeOfDay.of(hour, 0, 0) else never })
}

pub fn cancel_walk(officer: TestClient, walk_id: Str) {
  seen = Seen.of((Text(walk_id), officer.send(Server.scheduling.plan(walk_id))))
  officer.send(Server.scheduling.cancel(seen))
}

// ## Places

pub fn sheet_of(client: TestClient, walk_id: Str) -> Sheet {
  client.send(Server.walks.one(walk_id))
}

pub fn signing_up(client: TestClient, walk_id: Str, role: Role) -> ExportCall<()> {
  sheet = sheet_of(client, walk_id)
  Server.places.sign_up(Seen.of(sheet.appointment), role, sheet.mine?.role)
}

pub fn book(officer: TestClient, walk_id: Str, villager_id: Str, role: Role) {
  seen = Seen.of(sheet_of(officer, walk_id).appointment)
  officer.send(Server.places.sign_up_for(seen, role, villager_id))
}

// Schedules a walk of Long Acre, and signs up everyone that it needs. Musa's land meets it at a
// corner, and Halima holds two of its sides.
pub fn ready_walk(officer: TestClient) -> Text {
  id = schedule_on(officer, "long_acre", 20)
  book(officer, id, "grace", :holder)
  for neighbor in ["baraka", "faraji", "neema", "halima", "amina"] {
    book(officer, id, neighbor, :neighbor)
  }

  book(officer, id, "simon", :witness)
  id
}

// ## The people to tell

// The villagers on the list, by id.
pub fn to_tell(officer: TestClient) -> Text {
  officer.send(Server.untold.list()).map(it => it.edition.villager_id).join(" ")
}

// The Told that a screen which is opened now would send for their first entry.
pub fn telling(officer: TestClient, villager_id: Str) -> ExportCall<()> {
  entries = officer.send(Server.untold.list())
  theirs = entries.first_where(it => it.edition.villager_id == villager_id) else panic("not listed")
  Server.untold.mark_told(Seen.of(theirs.edition))
}

// ## Outcomes, and where plots stand

// `came` has ids with spaces between, and `verdicts` go clockwise from the north-west corner.
pub fn report(
  sheet: Sheet,
  came: Str,
  witness_id: Text?,
  verdicts: [Verdict],
  note: Str = "",
) -> Report {
  Report {
    came: came.words().list().map(id => Text(id)),
    witness_id,
    sides: List.filled_by(verdicts.size, i => {
      SideReport { plot_id: sheet.sides[i].beyond.id, verdict: verdicts[i], note }
    }),
  }
}

// What a screen that's opened now would send.
pub fn recording(officer: TestClient, walk_id: Str, said: Report?) -> ExportCall<()> {
  number = officer.send(Server.outcomes.versions(walk_id)).size
  Server.outcomes.record(Seen.of(LatestVersion { walk_id, number }), said)
}

pub fn enter(
  officer: TestClient,
  walk_id: Str,
  came: Str,
  witness_id: Text?,
  verdicts: [Verdict],
  note: Str = "",
) {
  said = report(sheet_of(officer, walk_id), came, witness_id, verdicts, note)
  officer.send(recording(officer, walk_id, said))
}

// Reed Bed's sides are with Jabari, Chausiku, Daudi and Pendo.
pub fn settle_reed_bed(officer: TestClient) {
  enter(officer, "reed_bed", "kesi jabari chausiku daudi pendo", "simon", [Verdict.agreed; 4])
}

// Goat Path's are with Eshe, Chausiku and Kesi.
pub fn goat_path_without_eshe(officer: TestClient) {
  enter(officer, "goat_path", "jabari chausiku kesi", "rehema", [:not_walked, :agreed, :agreed])
}

pub fn goat_path_with_eshe(officer: TestClient, witness_id: Text?) {
  enter(officer, "goat_path", "jabari eshe chausiku kesi", witness_id, [Verdict.agreed; 3])
}

pub fn dispute_the_fence(officer: TestClient) {
  verdicts: List<Verdict> = [:not_walked, :agreed, :disputed]
  enter(officer, "goat_path", "jabari chausiku kesi", "rehema", verdicts, "The fence was moved")
}

// Such as "open 2/3". The village's table and the plot's own page have to agree on it.
pub fn standing(client: TestClient, plot_id: Str) -> Text {
  Dossier { tally, boundaries, .. } = client.send(Server.standings.one(plot_id))
  expect client.send(Server.standings.list()).has(tally)
  expect boundaries.size == tally.sides
  expect boundaries.count(it => it.ruling is :agreed(_)) == tally.agreed
  "{tally.status.name} {tally.agreed}/{tally.sides}"
}

pub fn to_walk(officer: TestClient) -> List<Text> {
  officer.send(Server.backlog.list()).to_walk.map(it => copy it.patch.name)
}

// ## Screens

// Times have a narrow space before AM and PM, which this turns into a plain one.
pub fn plain_texts(tab: BrowserTab, selector: Str) -> List<Text> {
  tab.texts(css(selector)).map(it => it.replace("\u{202f}", " "))
}
