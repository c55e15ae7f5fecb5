// What the server saves, and the rules that it follows. Rows are held in memory, and each change is
// synced to a log on disk before the reply is sent.
import server/members
import server/private_rows { Private }
import server/saved_state
import server/store
import ./roles { Role }
import ./roster
import ./survey { Plot, Survey }
import ./walk { Walk, WalkIndexes }

// A form shows the message that follows each `where`.
pub type UserName = Text
  where not it.is_blank() and it.char_count() <= 100, "Enter a name of up to 100 characters."

// Someone in the village's register. Many never have an account.
pub data Villager { name: UserName }

pub type Directions = Text where it.char_count() <= 200, "Keep this to 200 characters."
pub type Phone = Text where it.char_count() <= 30, "Keep the number to 30 characters."

// How an officer finds a villager. Either part may be blank.
pub data Contact { home: Directions, phone: Phone }

// An officer has recognized an account's owner as this villager.
pub data Match { villager_id: Text }
pub data MatchIndexes { villager: store.Index<Text> }

pub MatchIndexes is store.Indexes<Text, Match> {
  fn add_keys(edit self, _account_id: Text, row: Match) { @villager.add_unique(row.villager_id) }
}

pub type Event =
  | signed_up(roster.Role)
  | taken_off
  | released
  | moved
  | new_meeting_place
  | canceled

// It has what it needs of the walk, which may since have been changed or canceled.
pub data Message {
  event: Event,
  plot_name: Text,
  starts: Moment,
  ends: Moment,
  meeting_place: Text,
}

pub type State {
  // The name that each account gave, by account id.
  pub names: store.Table<Text, UserName> = store.Table(),
  pub villagers: store.Table<Text, Villager> = store.Table(),         // by id
  pub contacts: store.Table<Text, Private<Contact>> = store.Table(),  // by villager id
  // by account
  pub matches: store.Table<Text, Match, store.InMemory, MatchIndexes> = store.Table(),
  pub plots: store.Table<Text, Plot> = store.Table(),                               // by id
  pub walks: store.Table<Text, Walk, store.InMemory, WalkIndexes> = store.Table(),  // by id
  // By villager id, and then the message's.
  pub messages: store.Table<(Text, Text), Private<Message>> = store.Table(),
}

pub State is store.Tables

pub fn State.villager_name(self, id: Str) -> Text {
  @villagers.get(id)?.name else panic("nobody is removed while a row names them")
}

pub fn State.account_of(self, villager_id: Str) -> Text? {
  @matches.find(it => it.villager, villager_id).map(found => found.0)
}

pub fn State.plots_held_by(self, villager_id: Str) -> List<Plot> {
  @plots.all().values().filter(plot => plot.holder_id == villager_id)
}

pub fn State.survey_of(self, plot: Plot) -> Survey { Survey.of(plot, @plots.all().values()) }

fn State.is_current(self, survey: Survey) -> Bool {
  @plots.get(survey.plot.id) is some(plot) and survey == @survey_of(plot)
}

// The walks that aren't over, by id, with the soonest first.
pub fn State.open_walks(self, now: Moment) -> Map<Text, Walk> {
  @walks.all_by(it => it.ends).after(now).to_map()
}

pub fn State.walks_naming(self, villager_id: Str) -> List<Walk> {
  @walks.all().values().filter(walk => walk.villager_ids().has(villager_id))
}

pub fn State.walk_during(self, starts: Moment, ends: Moment, except_id: Str = "") -> Walk? {
  for id, walk in @open_walks(starts) {
    if id != except_id and walk.overlaps(starts, ends) { return walk }
  }

  none
}

pub const database = saved_state.Database<State>.new()

// Users sign in with an email address that they've shown is theirs. Their session is in a cookie.
pub const store_options: saved_state.Options = saved_state.Options {
  members: members.Options {
    token_transport: :cookie,
    names: :confirmed_emails,
    // So that an admin who leaves can be removed by another. Any admin can then demote or disable
    // the rest, so say that in your README.
    top_role: Role.admin.rank(),
  },
}

pub State is saved_state.Stored {
  keeps_members = true
  keeps_jobs = true
  staff_role = Role.staff.rank()  // The lowest rank for an export that takes `Staff`.

  // This runs after every change. If a rule is broken, nothing is saved.
  fn rules(before: State, after: State, edit tx: saved_state.Tx) {
    State { names, villagers, contacts, matches, plots, walks, messages } = after
    is_officer = tx.role >= Role.staff.rank()

    only_own_name = names.all_changes(before.names, (account_id, _, _) => account_id == tx.user_id)
    tx.guard_rule("only an officer can set someone else's name", is_officer or only_own_name)

    same_register = villagers.all_changes(before.villagers, (_, _, _) => false)
      and contacts.all_changes(before.contacts, (_, _, _) => false)
    tx.guard_rule("only an officer can change the register", is_officer or same_register)

    same_matches = matches.all_changes(before.matches, (_, _, _) => false)
    tx.guard_rule("only an officer can say who an account belongs to", is_officer or same_matches)

    same_land = plots.all_changes(before.plots, (_, _, _) => false)
    tx.guard_rule("only an officer can record land", is_officer or same_land)

    only_own_place = walks.all_changes(before.walks, (_, old_walk, new_walk) => {
      (some(was), some(walk), some(me)) =
        (old_walk, new_walk, before.matches.get(tx.user_id)) else return false
      walk.is_same_but_for(was, me.villager_id)
    })

    tx.guard_rule(
      "only an officer can change a walk, or someone else's place on it",
      is_officer or only_own_place,
    )

    only_dismissals = messages.all_changes(before.messages, (key, _, message) => {
      message is none and before.matches.get(tx.user_id)?.villager_id == key.0
    })

    tx.guard_rule("a villager can only dismiss their own messages", is_officer or only_dismissals)

    past_is_fixed = walks.all_old_rows(before.walks, walk => not walk.is_over(tx.now))
    tx.guard_rule("a walk that's over never changes", past_is_fixed)

    saved_walks_are_current = walks.all_new_values(
      before.walks,
      walk => walk.roster.survey,
      survey => after.is_current(survey),
    )
    others_are_current =
      same_land or after.open_walks(tx.now).all((_, walk) => after.is_current(walk.roster.survey))
    tx.guard_rule(
      "a walk goes by the land as it's recorded now",
      saved_walks_are_current and others_are_current,
    )
  }

  // These run after every change too, and on all the rows when a new release starts.
  fn invariants(before: State, after: State, edit checks: saved_state.Checks) {
    State { villagers, plots, walks, .. } = after

    are_apart = plots.all_changes(before.plots, (_, _, new_plot) => {
      plot = new_plot else return true
      plots.all().values().all(other => other.id == plot.id or not other.area.overlaps(plot.area))
    })

    checks.guard_rule("no two plots overlap", are_apart)

    has_holder = plots.all_new_values(before.plots, plot => plot.holder_id, id => villagers.has(id))
    holders_stay = villagers.all_changes(before.villagers, (id, _, villager) => {
      villager is not none or after.plots_held_by(id).is_empty()
    })

    checks.guard_rule("a plot's holder is in the register", has_holder and holders_stay)

    are_known = walks.all_new_values(
      before.walks,
      walk => walk.villager_ids(),
      ids => ids.all(id => villagers.has(id)),
    )
    walkers_stay = villagers.all_changes(before.villagers, (id, _, villager) => {
      villager is not none or after.walks_naming(id).is_empty()
    })

    checks.guard_rule("everyone on a walk is in the register", are_known and walkers_stay)

    are_in_turn = walks.all_changes(before.walks, (id, _, new_walk) => {
      walk = new_walk else return true
      after.walk_during(walk.starts, walk.ends, except_id: id) is none
    })

    checks.guard_rule("no two walks overlap", are_in_turn)
  }
}
