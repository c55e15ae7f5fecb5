// Scenes run the real main on a simulated network, disk and clock.
import server/scenarios
import ./account { joined }  // so that stet eval has it

// Starts the server and runs a scene.
pub fn play(scene: fn()) { scenarios.run(main, settings: scene_settings(), scene) }

// The same on an earlier release, until the scene calls `start(["BUILD=new"])`.
pub fn play_upgrade(scene: fn()) {
  scenarios.run(either_build, settings: scene_settings(), scene)
}

fn either_build() -> u8 {
  if Env.get("BUILD") == "new" { return main() }
  earlier_release() catch _ { return 1 }
  0
}

// It has today's routes, but does nothing to the saved rows as it starts.
fn earlier_release() {
  (host, port) = (settings.host("HOST") else "127.0.0.1", settings.port("PORT") else 8080)
  with saved_state.Store = database.open(state.store_options) {
    people.add_first_admin()
    http.serve(
      host,
      port,
      routes.config(),
      routes.identify,
      backend.error_response,
      store: database.upkeep(),
      router => routes.add(edit router),
    )
  }
}

// Put any settings that the server needs here, as in "LIMIT=5".
fn scene_settings() -> List<Text> {
  [
    "ADMIN_EMAIL=admin@example.com",
    "ADMIN_PASSWORD=a-password",
    "SMTP={scenarios.mail_relay_address("smtp")}",
    "MAIL_FROM=app@example.com",
    "SITE_URL=https://app.example",
  ]
}
