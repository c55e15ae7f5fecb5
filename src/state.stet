// What the server saves. Rows are held in memory, and each change is synced to a log on disk before
// the reply is sent. state_rules.stet has the rules that every change follows.
part state_rules
part state_proofs

import server/members
import server/private_rows { Private }
import server/saved_state
import server/store
import ../share/spelling { is_same_name }
import ./outcome { Outcome }
import ./roles { AccountRole }
import ./roster { Role }
import ./settlement { Testimonies, Testimony }
import ./survey { Outskirts, Plot, Survey }
import ./walk { Meeting, NamedMeeting, Walk, WalkIndexes }

// A form shows the message that follows each `where`.
pub type UserName = Text
  where not it.is_blank() and it.char_count() <= 100, "Enter a name of up to 100 characters."

// Someone in the village's register. Many never have an account.
pub data Villager { name: UserName }

pub type Directions = Text where it.char_count() <= 200, "Keep this to 200 characters."
pub type Phone = Text where it.char_count() <= 30, "Keep the number to 30 characters."

// How an officer finds a villager. Either part may be blank.
pub data Contact { home: Directions, phone: Phone }

// An officer has recognized an account's owner as this villager.
pub data Match { villager_id: Text }
pub data MatchIndexes { villager: store.Index<Text> }

pub MatchIndexes is store.Indexes<Text, Match> {
  fn add_keys(edit self, _account_id: Text, row: Match) { @villager.add_unique(row.villager_id) }
}

pub type Event = signed_up(Role) | taken_off | released | moved | new_meeting_place | canceled

// It has nothing of the walk, which may change before it's read. `revision` is new with each event.
pub data Message { event: Event, revision: Text }

// A message from an earlier release, with the walk as it was then. No more of these are made.
pub data OldMessage {
  event: Event,
  plot_name: Text,
  starts: Moment,
  ends: Moment,
  meeting_place: Text,
}

// An officer has to tell someone that a walk isn't as they expect. What's true now is read from the
// walk itself.
pub data PersonToTell {
  expected: Meeting,
  // For a walk that's canceled. `State.canceled` has its name too, unless a release from before
  // that table canceled it, and then this is all that names it.
  plot_name: Text,
  revision: Text,  // This is new each time that the walk is moved, canceled or meets elsewhere.
  is_released: Bool = false,  // A change to the land cost them their place.
}

pub data PersonToTellIndexes { ends: store.Index<Moment> }

pub PersonToTellIndexes is store.Indexes<(Text, Text), PersonToTell> {
  fn add_keys(edit self, _key: (Text, Text), entry: PersonToTell) { @ends.add(entry.expected.ends) }
}

// The part of a version that only officers see. `notes` is by the id of the plot beyond.
pub data Paperwork {
  notes: Map<Text, Text>,
  officer_name: Text,
  officer_email: Text,
  saved_at: Moment,
}

// One saving of a walk's outcome. They're numbered from 1.
pub data Version { number: Int, outcome: Outcome, paperwork: Private<Paperwork> }

pub type State {
  // These two are by account id. `names` has the name that each account gave when it joined.
  pub names: store.Table<Text, UserName> = store.Table(),
  pub matches: store.Table<Text, Match, store.InMemory, MatchIndexes> = store.Table(),

  // These two are by villager id.
  pub villagers: store.Table<Text, Villager> = store.Table(),
  pub contacts: store.Table<Text, Private<Contact>> = store.Table(),

  // By villager id and walk id, so nobody has two messages about one walk. An old message has an id
  // of its own in place of the walk's.
  pub messages: store.Table<(Text, Text), Private<Message>> = store.Table(),
  pub old_messages: store.Table<(Text, Text), Private<OldMessage>> = store.Table(),

  pub plots: store.Table<Text, Plot> = store.Table(),
  pub walks: store.Table<Text, Walk, store.InMemory, WalkIndexes> = store.Table(),

  // By walk id, as each last was, for the messages that are about it. Those can't get its name from
  // `people_to_tell`, which has no row for a walk whose people could all sign in, or have all been
  // told.
  pub canceled: store.Table<Text, NamedMeeting> = store.Table(),

  // By walk id. A past walk gets a row just before the land next changes, so for one that has none,
  // the land is still as it was that day.
  pub outskirts: store.Table<Text, Outskirts> = store.Table(),

  // By walk id and villager id.
  pub people_to_tell: store.Table<(Text, Text), PersonToTell, store.InMemory, PersonToTellIndexes> =
    store.Table(),

  // The latest versions by walk id, and those that they replaced by walk id and number.
  pub outcomes: store.Table<Text, Version> = store.Table(),
  pub corrected: store.Table<(Text, Int), Version> = store.Table(),
}

// Three tables are saved under the names that they had in earlier releases.
pub State is store.Tables {
  messages as "news"
  old_messages as "messages"
  people_to_tell as "notices"
  removed = ["are_leavers_released"]
}

pub fn State.villager_name(self, id: Str) -> Text {
  @villagers.get(id)?.name else panic("nobody is removed while a row names them")
}

pub fn State.account_of(self, villager_id: Str) -> Text? {
  @matches.find(it => it.villager, villager_id).map(found => found.0)
}

pub fn State.can_sign_in(self, accounts: members.Members, villager_id: Str) -> Bool {
  @account_of(villager_id) is some(id)
    and accounts.get(id) is some(account)
    and not account.disabled
    and not account.invited
}

// Whether they're on the officers' list of people to tell about this walk.
pub fn State.is_to_be_told(self, now: Moment, walk_id: Str, villager_id: Str) -> Bool {
  @people_to_tell.get((walk_id, villager_id)) is some(entry) and now < entry.expected.ends
}

pub fn State.plots_held_by(self, villager_id: Str) -> List<Plot> {
  @plots.all().values().filter(plot => plot.holder_id == villager_id)
}

pub fn State.survey_of(self, plot: Plot) -> Survey {
  claim result.plot == plot
  claim if @is_valid() and @plots.row(plot.id) == plot { @has_land_of(result) }

  Survey.of(plot, @plots.all().values())
}

// Whether a walk no longer follows the land. One that has an outcome doesn't, even if the clock is
// set back.
fn State.is_past(self, now: Moment, walk_id: Str, walk: Walk) -> Bool {
  walk.is_over(now) or @outcomes.has(walk_id)
}

// Gives each past walk its row in `outskirts`, if it has none yet, from the land as it still is.
pub fn State.keep_outskirts(edit self, now: Moment) {
  claim identical(self, State { ..old self, outskirts: @outskirts })

  village = @plots.all().values()
  for id, walk in @walks.all().to_map() {
    if not @is_past(now, id, walk) {
      @outskirts.remove(id)  // It only has any if a clock that's set back has reopened it.
    } else if not @outskirts.has(id) {
      @outskirts.insert(id, walk.roster.survey.outskirts(village))
    }
  }
}

// The walks that aren't over, by id, with the soonest first.
pub fn State.open_walks(self, now: Moment) -> Map<Text, Walk> {
  claim every id, walk in result {
    @walks.row(id) is some(saved) and identical(saved, walk) and now < walk.ends
  }

  claim every id: Text {
    if @walks.row(id) is some(walk) and now < walk.ends { result.has(id) }
  }

  @walks.all_by(it => it.ends).after(now).to_map()
}

pub fn State.walks_naming(self, villager_id: Str) -> List<Walk> {
  @walks.all().values().filter(walk => walk.villager_ids().has(villager_id))
}

// The latest version of each outcome, with what its witness held that day.
pub fn State.testimonies(self) -> Testimonies {
  claim every id: Text { result.get(id)?.outcome == @outcomes.row(id)?.outcome }
  claim every id, walk in result {
    every plot: Plot {
      walk.witness_land.has(plot)
        == (walk.outcome.witness_id == plot.holder_id and @land_on_the_day_of(id).has(plot))
    }
  }

  village = @plots.all().values()
  Map.of(@outcomes.all().to_list(), ((id, version)) => {
    witness_land = match @outskirts.get(id) {
      some(kept) => version.outcome.held_by_witness(kept.plots)
      none => version.outcome.held_by_witness(village)
    }

    (copy id, Testimony { outcome: version.outcome, witness_land })
  })
}

pub spec fn State.land_on_the_day_of(self, walk_id: Str) -> List<Plot> {
  @outskirts.row(walk_id)?.plots else @plots.all().values()
}

pub fn State.version_naming(self, villager_id: Str) -> Version? {
  versions = @outcomes.all().values() + @corrected.all().values()
  versions.first_where(version => version.outcome.villager_ids().has(villager_id))
}

pub fn State.walk_during(self, starts: Moment, ends: Moment, except_id: Str = "") -> Walk? {
  claim (result is none) == every id: Text {
    if id != except_id and @walks.row(id) is some(walk) {
      walk.ends <= starts or ends <= walk.starts
    }
  }

  for id, walk in @open_walks(starts) {
    if id != except_id and walk.overlaps(starts, ends) { return walk }
  }

  none
}

pub const database = saved_state.Database<State>.new()

// Users sign in with an email address that they've shown is theirs. Their session is in a cookie.
pub const store_options: saved_state.Options = saved_state.Options {
  members: members.Options {
    token_transport: :cookie,
    names: :confirmed_emails,
    // This lets a lead officer who leaves be removed by another.
    top_role: AccountRole.admin.rank(),
  },
}
