// These run after every change, and nothing is saved if one is broken. Those that say `proved
// require` are also proved of every mutation. The rules for one walk's places are in roster.stet.
part of state

pub State is saved_state.Stored {
  keeps_members = true
  keeps_jobs = true
  staff_role = AccountRole.staff.rank()  // The lowest rank for an export that takes `Staff`.

  // How the rows may change. Only the first rule that's broken is reported.
  fn rules(before: State, after: State, edit tx: saved_state.Tx) {
    // A new table won't compile until it's listed here, so that it isn't left without a rule.
    State {
      names: _,
      matches: _,
      villagers: _,
      contacts: _,
      messages: _,
      old_messages: _,
      plots: _,
      walks: _,
      canceled: _,
      outskirts: _,
      people_to_tell: _,
      outcomes: _,
      corrected: _,
    } = after

    people_rules(before, after, edit tx)
    walk_rules(before, after, edit tx)
    outcome_rules(before, after, edit tx)
    telling_rules(before, after, edit tx)
    land_rules(before, after, edit tx)

    // No mutation needs the guards on ids, on overlaps or on going by the land to stop it. The `if`
    // leaves out the tests that break a rule on purpose.
    if not tx.skips_proof {
      proved require if before.is_valid() { after.is_valid() }
      proved require if before.has_walks_in_turn() { after.has_walks_in_turn() }
      proved require if before.is_valid() and before.follows_land(tx.now) {
        after.follows_land(tx.now)
      }
    }
  }

  // How the rows agree with each other. These are also tested on them all when a release starts.
  fn invariants(before: State, after: State, edit checks: saved_state.Checks) {
    land_invariants(before, after, edit checks)

    // In a helper, the prover would ask this of any rows at all, and not of what mutations save.
    has_every_holder =
      checks.keeps_rule("a plot's holder is in the register", holders_are_registered(before, after))
    proved require has_every_holder

    walk_invariants(before, after, edit checks)
    telling_invariants(before, after, edit checks)
    outcome_invariants(before, after, edit checks)
  }
}

fn is_by_officer(tx: saved_state.Tx) -> Bool { tx.role >= AccountRole.staff.rank() }

// The villager who is making the change, if their account was matched before it.
fn State.acting_villager(self, tx: saved_state.Tx) -> Text? {
  @matches.get(tx.user_id)?.villager_id
}

fn is_unchanged<K: store.SavedKey, V: Copy + Owned + Equal, By: store.Indexes<K, V>>(
  before: store.Table<K, V, store.InMemory, By>,
  after: store.Table<K, V, store.InMemory, By>,
) -> Bool {
  after.all_changes(before, (_, _, _) => false)
}

// Whether this is true of the id of each villager who has just left the register.
fn all_leavers(before: State, after: State, may_leave: fn(Text) -> Bool) -> Bool {
  after.villagers.all_changes(before.villagers, (id, _, villager) => {
    villager is not none or may_leave(id)
  })
}

// ## People: accounts, the register and names

fn people_rules(before: State, after: State, edit tx: saved_state.Tx) {
  State { names, matches, villagers, contacts, plots, .. } = after
  is_officer = is_by_officer(tx)

  only_own_name = names.all_changes(before.names, (account_id, _, _) => account_id == tx.user_id)
  may_name =
    tx.keeps_rule("only an officer can set someone else's name", is_officer or only_own_name)
  proved require may_name

  same_register =
    is_unchanged(before.villagers, villagers) and is_unchanged(before.contacts, contacts)
  may_register =
    tx.keeps_rule("only an officer can change the register", is_officer or same_register)
  proved require may_register

  same_matches = is_unchanged(before.matches, matches)
  may_match =
    tx.keeps_rule("only an officer can say who an account belongs to", is_officer or same_matches)
  proved require may_match

  // A deleted invitation loses its row in `names` too, and its account has never signed in.
  leaves_no_places = matches.all_changes(before.matches, (account_id, old_match, new_match) => {
    was = old_match else return true
    new_match == was
      or not names.has(account_id)
      or after.open_walks(tx.now).all((_, walk) => not walk.roster.places.has(was.villager_id))
  })

  tx.guard_rule("an account that loses its match leaves no places behind", leaves_no_places)

  // This isn't an invariant, since an earlier release may have saved two names that read alike.
  people_differ = villagers.all_new_values(
    before.villagers,
    it => it.name,
    name => after.villagers_called(name) == 1,
  )
  plots_differ =
    plots.all_new_values(before.plots, it => it.name, name => after.plots_called(name) == 1)
  tx.guard_rule(
    "no two villagers have the same name, and nor do two plots",
    people_differ and plots_differ,
  )
}

fn State.villagers_called(self, name: Str) -> Int {
  @villagers.all().values().count(villager => is_same_name(villager.name, name))
}

fn State.plots_called(self, name: Str) -> Int {
  @plots.all().values().count(plot => is_same_name(plot.name, name))
}

// ## Walks

fn walk_rules(before: State, after: State, edit tx: saved_state.Tx) {
  me = before.acting_villager(tx)
  only_own_place = after.walks.all_changes(before.walks, (_, old_walk, new_walk) => {
    old_walk is some(was)
      and new_walk is some(walk)
      and me is some(id)
      and walk.is_same_but_for(was, id)
  })

  may_change_walks = tx.keeps_rule(
    "only an officer can change a walk, or someone else's place on it",
    is_by_officer(tx) or only_own_place,
  )
  proved require may_change_walks

  none_was_over = after.walks.all_old_rows(before.walks, walk => tx.now < walk.ends)
  past_is_fixed = tx.keeps_rule("a walk that's over never changes", none_was_over)
  proved require past_is_fixed
}

fn walk_invariants(before: State, after: State, edit checks: saved_state.Checks) {
  State { villagers, walks, .. } = after

  walkers_are_registered = walks.all_new_values(
    before.walks,
    walk => walk.villager_ids(),
    ids => ids.all(id => villagers.has(id)),
  )
  no_walker_left = all_leavers(before, after, id => after.walks_naming(id).is_empty())
  checks.guard_rule(
    "everyone on a walk is in the register",
    walkers_are_registered and no_walker_left,
  )

  are_in_turn = walks.all_changes(before.walks, (id, _, new_walk) => {
    walk = new_walk else return true
    after.walk_during(walk.starts, walk.ends, except_id: id) is none
  })

  checks.guard_rule("no two walks overlap", are_in_turn)
}

// ## Outcomes

fn outcome_rules(before: State, after: State, edit tx: saved_state.Tx) {
  State { walks, outcomes, corrected, .. } = after

  same_outcomes =
    is_unchanged(before.outcomes, outcomes) and is_unchanged(before.corrected, corrected)
  may_record =
    tx.keeps_rule("only an officer can record an outcome", is_by_officer(tx) or same_outcomes)
  proved require may_record

  same_walks = is_unchanged(before.walks, walks)
  leaves_walks_alone = tx.keeps_rule("an outcome never changes a walk", same_outcomes or same_walks)
  proved require leaves_walks_alone

  earlier_are_fixed = corrected.all_old_rows(before.corrected, _ => false)
  replaced_are_filed = outcomes.all_changes(
    before.outcomes,
    (walk_id, old_version, new_version) => {
      was = old_version else return true
      corrected.get((walk_id, was.number)) == was
        and new_version is some(version)
        and version.number > was.number
    },
  )

  loses_no_version = tx.keeps_rule(
    "no version of an outcome is altered or lost",
    earlier_are_fixed and replaced_are_filed,
  )
  proved require loses_no_version

  are_of_past_walks = outcomes.all_changes(before.outcomes, (walk_id, _, new_version) => {
    version = new_version else return true
    walks.get(walk_id) is some(walk) and walk.is_over(tx.now) and version.outcome.is_of(walk)
  })

  goes_by_that_day =
    tx.keeps_rule("an outcome has the land and time of a walk that's over", are_of_past_walks)
  proved require goes_by_that_day

  // This can only fail if a clock that's set back has reopened the walk.
  walks_still_fit = walks.all_changes(before.walks, (walk_id, _, new_walk) => {
    version = outcomes.get(walk_id) else return true
    new_walk is some(walk) and version.outcome.is_of(walk)
  })

  tx.guard_rule(
    "a walk that has an outcome keeps its land and its time",
    walks_still_fit,
    message: "That would change a walk that has an outcome. Check the server's clock.",
  )
}

fn outcome_invariants(before: State, after: State, edit checks: saved_state.Checks) {
  State { villagers, outcomes, corrected, .. } = after

  latest_are_registered = outcomes.all_new_values(
    before.outcomes,
    version => version.outcome.villager_ids(),
    ids => ids.all(id => villagers.has(id)),
  )
  earlier_are_registered = corrected.all_new_values(
    before.corrected,
    version => version.outcome.villager_ids(),
    ids => ids.all(id => villagers.has(id)),
  )
  nobody_named_left = all_leavers(before, after, id => after.version_naming(id) is none)
  checks.guard_rule(
    "everyone whom an outcome has named is in the register",
    latest_are_registered and earlier_are_registered and nobody_named_left,
  )
}

// ## Telling people: messages, the people to tell and canceled walks

fn telling_rules(before: State, after: State, edit tx: saved_state.Tx) {
  State { messages, old_messages, people_to_tell, walks, canceled, .. } = after
  (is_officer, me) = (is_by_officer(tx), before.acting_villager(tx))

  dismisses_own =
    messages.all_changes(before.messages, (key, _, row) => row is none and me == key.0)
  dismisses_own_old =
    old_messages.all_changes(before.old_messages, (key, _, row) => row is none and me == key.0)
  may_change_messages = tx.keeps_rule(
    "a villager can only dismiss their own messages",
    is_officer or (dismisses_own and dismisses_own_old),
  )
  proved require may_change_messages

  // Signing up clears one's own entry.
  only_clears_own_entry = people_to_tell.all_changes(
    before.people_to_tell,
    (key, _, entry) => entry is none and me == key.1,
  )
  may_change_list = tx.keeps_rule(
    "only an officer can change who is to be told",
    is_officer or only_clears_own_entry,
  )
  proved require may_change_list

  all_will_hear = walks.all_changes(before.walks, (walk_id, old_walk, new_walk) => {
    was = old_walk else return true
    was.roster.places.all((id, _) => {
      not has_to_hear(id, was, new_walk)
        or after.is_to_be_told(tx.now, walk_id, id)
        or (after.can_sign_in(tx.members, id)
          and messages.get((id, walk_id)) is some(message)
          and before.messages.get((id, walk_id)) != message)
    })
  })

  tx.guard_rule("nobody on a walk is left unaware of a change to it", all_will_hear)

  removed_are_in_canceled = walks.all_changes(before.walks, (id, old_walk, new_walk) => {
    new_walk is not none or canceled.get(id) == old_walk?.named_meeting()
  })

  canceled_were_just_removed = canceled.all_changes(before.canceled, (id, _, row) => {
    not walks.has(id) and before.walks.get(id) is some(was) and row == was.named_meeting()
  })

  remembers_canceled = tx.keeps_rule(
    "a canceled walk is kept as it last was",
    removed_are_in_canceled and canceled_were_just_removed,
  )
  proved require remembers_canceled
}

fn telling_invariants(before: State, after: State, edit checks: saved_state.Checks) {
  State { villagers, people_to_tell, .. } = after

  listed_are_registered = people_to_tell.all_changes(
    before.people_to_tell,
    (key, _, entry) => entry is none or villagers.has(key.1),
  )
  nobody_listed_left =
    all_leavers(before, after, id => people_to_tell.all().keys().all(key => key.1 != id))
  checks.guard_rule(
    "everyone to be told is in the register",
    listed_are_registered and nobody_listed_left,
  )
}

// Whether a change to a walk is one that this villager, who was on it, has to hear of.
fn has_to_hear(villager_id: Str, was: Walk, changed: Walk?) -> Bool {
  walk = changed else return true
  walk.starts != was.starts
    or walk.ends != was.ends
    or walk.meeting_place != was.meeting_place
    or (walk.roster.survey != was.roster.survey and not walk.roster.places.has(villager_id))
}

// ## Land

fn land_rules(before: State, after: State, edit tx: saved_state.Tx) {
  same_land = is_unchanged(before.plots, after.plots)
  may_record = tx.keeps_rule("only an officer can record land", is_by_officer(tx) or same_land)
  proved require may_record

  past_land_is_fixed = (same_land and is_unchanged(before.outskirts, after.outskirts))
    or after.has_outskirts_from(before, tx.now)
  tx.guard_rule("a past walk keeps the land near it as it was that day", past_land_is_fixed)

  new_surveys_are_current = after.walks.all_new_values(
    before.walks,
    walk => walk.roster.survey,
    survey => after.is_current(survey),
  )
  open_walks_keep_up =
    same_land or after.open_walks(tx.now).all((_, walk) => after.is_current(walk.roster.survey))
  tx.guard_rule(
    "a walk goes by the land as it's recorded now",
    new_surveys_are_current and open_walks_keep_up,
  )
}

fn land_invariants(before: State, after: State, edit checks: saved_state.Checks) {
  plots = after.plots

  ids_agree = plots.all_changes(before.plots, (id, _, plot) => plot is none or plot?.id == id)
  checks.guard_rule("a plot is saved under its own id", ids_agree)

  are_apart = plots.all_changes(before.plots, (id, _, new_plot) => {
    plot = new_plot else return true
    plots.all().values().all(other => other.id == id or not other.area.overlaps(plot.area))
  })

  checks.guard_rule("no two plots overlap", are_apart)
}

fn holders_are_registered(before: State, after: State) -> Bool {
  after.plots.all_new_values(before.plots, plot => plot.holder_id, id => after.villagers.has(id))
    and all_leavers(before, after, id => after.plots_held_by(id).is_empty())
}

fn State.is_current(self, survey: Survey) -> Bool {
  @plots.get(survey.plot.id) is some(plot) and survey == @survey_of(plot)
}

// Whether just the past walks have outskirts, each as it was before this change.
fn State.has_outskirts_from(self, before: State, now: Moment) -> Bool {
  village = before.plots.all().values()
  before.walks.all().to_map().all((id, walk) => {
    if not before.is_past(now, id, walk) { return not @outskirts.has(id) }
    @outskirts.get(id) == (before.outskirts.get(id) else walk.roster.survey.outskirts(village))
  })
}
