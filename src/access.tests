import calls { Edit, Seen }
import server/access_test { Customer }
import server/scenarios { TestClient, anonymous, checkpoint, wait }
import server/two_worlds
import ./account { joined, mailed_code, signed_in }
import ./helpers {
  add_plot, add_villager, area, book, cancel_walk, enter, joined_as, plan_for, recording,
  remove_plot, remove_villager, report, schedule_on, sell, signing_up, telling,
}
import ./main { play }
import ./outcome { Verdict }
import ./people { invited }
import ./places
import ./plots
import ./scheduling
import ./villagers { Details }
import ./walks
import ./reset
import ./roster
import ./sample
import ./news

// This fails if a user can see or change what's another's, or use what's only for staff. It finds
// each export by itself. What the app is meant to share is listed here.
test "each route keeps users apart" with scenarios {
  set_time_limit(5m)
  access_test.run(play, set_up_users, [
    :shared("/_calls/account/join"),
    :shared("/_calls/reset/*"),
    :shared("/_calls/plots/list"),
    :shared("/_calls/standings/*"),
    :shared("/_calls/walks/*"),
    // A walk is the whole village's. These two can only reach the caller's own place on it.
    :shared_input("/_calls/places/sign_up /_calls/places/withdraw", "walk_id"),
  ])
}

// The test above lets a `:shared` route send anything. This one plays a scene twice, changing only
// a secret, and fails if any route then sends an outsider something different.
test "only staff can tell what a member's email address is" with scenarios {
  set_time_limit(5m)
  two_worlds.run(play, worlds => {
    admin = signed_in("admin")
    bo = with_a_booking(admin, "bo")
    _ = worlds.secretly_either(
      owner: admin,
      outsiders: [bo, anonymous()],
      () => admin.post_call(Server.people.invite("Ann", "ann@example.com", :member)),
      () => admin.post_call(Server.people.invite("Ann", "amy@example.com", :member)),
    )
    try_the_rest(admin, bo)
  })
}

test "only an officer can tell where a villager lives, or their phone number" with scenarios {
  set_time_limit(5m)
  two_worlds.run(play, worlds => {
    officer = signed_in("admin")
    bo = with_a_booking(officer, "bo")
    (ann, was) = (add_villager(officer, "Ann"), Details { name: "Ann", home: "Ann's house" })
    at_mill = Details { name: "Ann", home: "Mill", phone: "1" }
    at_ford = Details { name: "Ann", home: "Ford", phone: "2" }
    _ = worlds.secretly_either(
      owner: officer,
      outsiders: [bo, anonymous()],
      () => officer.post_call(Server.villagers.update(ann, Edit.of(was, at_mill))),
      () => officer.post_call(Server.villagers.update(ann, Edit.of(was, at_ford))),
    )
    try_the_rest(officer, bo)
  })
}

test "only an officer can tell who is to be told" with scenarios {
  set_time_limit(5m)
  two_worlds.run(play, worlds => {
    officer = signed_in("admin")
    bo = with_a_booking(officer, "bo")
    told = telling(officer, left_to_tell(officer, "Ann"))
    _ = worlds.secretly(owner: officer, outsiders: [bo, anonymous()], () => officer.post_call(told))
    try_the_rest(officer, bo)
  })
}

test "only an officer can tell what a disputed side's note says" with scenarios {
  set_time_limit(5m)
  two_worlds.run(play, worlds => {
    officer = signed_in("admin")
    (bo, _) = (with_a_booking(officer, "bo"), with_a_booking(officer, "cy"))
    walk_id = walked_now(officer)
    sheet = bo.send(Server.walks.one(walk_id))
    [fence, ditch] = ["The fence", "The ditch"].map(note => {
      recording(officer, walk_id, report(sheet, sheet.plot.holder_id, none, [:disputed], note))
    }) else never

    _ = worlds.secretly_either(
      owner: officer,
      outsiders: [bo, anonymous()],
      () => officer.post_call(fence),
      () => officer.post_call(ditch),
    )
    try_the_rest(officer, bo)
  })
}

test "not even an officer can tell whether a villager has dismissed a message" with scenarios {
  set_time_limit(5m)
  two_worlds.run(
    play,
    worlds => {
      officer = signed_in("admin")
      (bo, ann) = (with_a_booking(officer, "bo"), with_a_booking(officer, "ann"))
      message = Seen.of(ann.send(Server.news.mine()).items[0])
      _ = worlds.secretly(
        owner: ann,
        outsiders: [bo, officer, anonymous()],
        () => ann.post_call(Server.news.dismiss(message)),
      )
      officer.send(Server.people.set_role(invited("clerk").1, :staff))
      try_the_rest(officer, bo)
    },
    // This can't work once there are villagers. `try_the_rest` compares its refusal.
    except: ["POST /_calls/sample/load"],
  )
}

// List what a lower role may use after `except`, so that a route that's added later is refused too.
const only_for_admins = """
  /_calls/people/* except /_calls/people/list /_calls/people/invite /_calls/people/withdraw
  /_calls/people/set_disabled
  """

// This is called for each of two users, on one server. If the test can't make an export work, it
// prints a line to add here, and a release waits for that.
fn set_up_users(name: Str) -> Customer {
  (signed_out, admin) = (joined("old-{name}"), signed_in("admin"))
  expect signed_out.post("/_calls/sign_out", "").status() == 204
  ((clerk, _), (leaver, leaver_id)) =
    (invited("clerk-{name}", :staff), invited("left-{name}", :staff))
  user = with_a_booking(admin, name)
  take_the_other_roles(admin, user, name)
  admin.send(telling(admin, left_to_tell(admin, "untold-{name}")))
  record_an_outcome(admin)
  sell_and_remove_a_plot(admin)
  remove_villager(admin, add_villager(admin, "spare-{name}"))
  joined("new-{name}").send(Server.account.change_password("a-password", "another-password"))
  Customer {
    people: [user],
    staff: [copy admin, copy clerk],  // They may see every user's data.
    staff_only: [
      "/_calls/backlog/*",
      "/_calls/doors/*",
      "/_calls/misses/*",
      "/_calls/outcomes/*",
      "/_calls/people/*",
      "/_calls/places/* except /_calls/places/sign_up /_calls/places/withdraw",
      "/_calls/sample/*",
      "/_calls/scheduling/*",
      "/_calls/untold/*",
      "/_calls/villagers/*",
      "/_calls/plots/* except /_calls/plots/list",
      "/_calls/matching/* except /_calls/matching/me",
    ],
    refused: [(signed_out, "/_calls/account/my_name"), (clerk, only_for_admins)],
    leavers: [(leaver, admin.new_call(Server.people.set_disabled(leaver_id, true)))],
  }
}

// Each customer holds a plot, has a message about its walk, and has left and rejoined that.
fn with_a_booking(officer: TestClient, name: Str) -> TestClient {
  (id, nth) = (add_villager(officer, name), officer.send(Server.plots.list()).size)
  user = joined_as(officer, name, id)
  plot_id = add_plot(officer, "{name} farm", id, area(nth, 0, nth + 1, 1))
  cancel_walk(officer, schedule_on(officer, plot_id, 10))
  walk_id = schedule_on(officer, plot_id, 20 + nth)
  book(officer, walk_id, id, :holder)
  user.send(Server.places.withdraw(walk_id, :holder))
  user.send(signing_up(user, walk_id, :holder))
  user
}

// Schedules a walk of the first plot for later today, waits until it's over, and returns its id.
fn walked_now(officer: TestClient) -> Text {
  hour = 10 + 2 * officer.send(Server.walks.past(none)).sheets.size
  walk_id = schedule_on(officer, officer.send(Server.plots.list())[0].id, 1, hour: hour)
  wait(2h)
  walk_id
}

fn record_an_outcome(officer: TestClient) {
  sheet = officer.send(Server.walks.one(walked_now(officer)))
  disputed = sheet.sides.map(_ => Verdict.disputed)
  witness_id = add_villager(officer, "witness-{sheet.id}")
  came = "{sheet.plot.holder_id} {sheet.sides[0].beyond.holder_id}"
  enter(officer, sheet.id, came, witness_id, disputed, "The fence")
  officer.send(recording(officer, sheet.id, none))
}

fn sell_and_remove_a_plot(officer: TestClient) {
  holder_id = copy officer.send(Server.plots.list())[0].holder_id
  id = add_plot(officer, "Spare", holder_id, area(10, 10, 11, 11))
  sell(officer, id, add_villager(officer, "buyer-{id}"))
  remove_plot(officer, id)
}

// Adds a villager with no account, whose walk is then canceled, and returns their id.
fn left_to_tell(officer: TestClient, name: Str) -> Text {
  id = add_villager(officer, name)
  walk_id = schedule_on(officer, officer.send(Server.plots.list())[0].id, 10)
  book(officer, walk_id, id, :witness)
  cancel_walk(officer, walk_id)
  id
}

// The customer is signed up for each role that isn't the holder's, and leaves and rejoins.
fn take_the_other_roles(officer: TestClient, user: TestClient, name: Str) {
  own = user.send(Server.plots.list()).first_where(plot => plot.is_mine) else never
  (id, farm) = (own.holder_id, own.area)
  landlord = add_villager(officer, "landlord-{name}")
  for (role, top) in [(roster.Role.neighbor, 1), (:witness, 5), (:onlooker, 7)] {
    plot_id =
      add_plot(officer, "{name} {role.name}", landlord, area(farm.left, top, farm.right, top + 1))
    walk_id = schedule_on(officer, plot_id, 20 + farm.left, hour: 10 + top)
    book(officer, walk_id, id, role)
    user.send(Server.places.withdraw(walk_id, role))
    user.send(signing_up(user, walk_id, role))
  }
}

// `two_worlds` can't make up the arguments of these calls by itself.
fn try_the_rest(officer: TestClient, outsider: TestClient) {
  sheet = copy officer.send(Server.walks.upcoming()).sheets[0]
  (walk_id, plot_id, holder_id) = (sheet.id, sheet.plot.id, sheet.plot.holder_id)
  (seen, plan) = (Seen.of(sheet.appointment), plan_for(20, 8))
  plot = officer.send(Server.plots.details(plot_id))
  for nth, client in [copy outsider, anonymous()] {
    _ = client.post_call(Server.places.sign_up(seen, :witness, none))
    _ = client.post_call(Server.places.withdraw(walk_id, :witness))
    _ = client.post_call(Server.places.sign_up_for(seen, :holder, holder_id))
    _ = client.post_call(Server.places.take_off(walk_id, holder_id, :holder))
    _ = client.post_call(Server.people.set_role(holder_id, :staff))
    _ = client.post_call(Server.reset.set_password("a-guess", "another-password"))
    reset_a_password(client, "forgetful-{nth}")
    _ = client.post_call(recording(officer, walk_id, none))
    _ = client.post_call(Server.sample.load())
    _ = client.post_call(Server.plots.record(plot))
    _ = client.post_call(Server.plots.update(plot_id, Edit.of(plot, plot)))
    _ = client.post_call(Server.plots.remove(Seen.of((plot_id, plot))))
    _ = client.post_call(Server.scheduling.schedule(plot_id, plan))
    _ = client.post_call(Server.scheduling.update(walk_id, Edit.of(plan, plan)))
    _ = client.post_call(Server.scheduling.cancel(Seen.of((walk_id, plan))))
  }
}

// Only a real code gets past the route's first test, to where it has the whole store.
fn reset_a_password(client: TestClient, name: Str) {
  _ = joined(name)
  since = checkpoint()
  client.send(Server.reset.send_link("{name}@example.com"))
  client.send(Server.reset.set_password(mailed_code(name, since), "another-password"))
}
