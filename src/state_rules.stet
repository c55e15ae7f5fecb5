// These run after every change, and nothing is saved if one is broken. Those that say `proved
// require` are also proved of every mutation. The rules for one walk's places are in roster.stet.
part of state

pub State is saved_state.Stored {
  keeps_members = true
  keeps_jobs = true
  staff_role = Role.staff.rank()  // The lowest rank for an export that takes `Staff`.

  fn rules(before: State, after: State, edit tx: saved_state.Tx) {
    State {
      names,
      matches,
      villagers,
      contacts,
      news,
      old_news,
      plots,
      walks,
      canceled,
      outskirts,
      notices,
      outcomes,
      corrected,
    } = after

    is_officer = tx.role >= Role.staff.rank()
    me = before.matches.get(tx.user_id)?.villager_id

    only_own_name = names.all_changes(before.names, (account_id, _, _) => account_id == tx.user_id)
    kept_names =
      tx.keeps_rule("only an officer can set someone else's name", is_officer or only_own_name)
    proved require kept_names

    same_register = villagers.all_changes(before.villagers, (_, _, _) => false)
      and contacts.all_changes(before.contacts, (_, _, _) => false)
    kept_register =
      tx.keeps_rule("only an officer can change the register", is_officer or same_register)
    proved require kept_register

    same_matches = matches.all_changes(before.matches, (_, _, _) => false)
    kept_matches =
      tx.keeps_rule("only an officer can say who an account belongs to", is_officer or same_matches)
    proved require kept_matches

    // A deleted invitation loses its row in `names` too, and its account has never signed in.
    leaves_no_places = matches.all_changes(before.matches, (account_id, old_match, new_match) => {
      was = old_match else return true
      new_match == was
        or not names.has(account_id)
        or after.open_walks(tx.now).all((_, walk) => not walk.roster.places.has(was.villager_id))
    })

    tx.guard_rule("an account that loses its match leaves no places behind", leaves_no_places)

    same_land = plots.all_changes(before.plots, (_, _, _) => false)
    kept_land = tx.keeps_rule("only an officer can record land", is_officer or same_land)
    proved require kept_land

    only_own_place = walks.all_changes(before.walks, (_, old_walk, new_walk) => {
      old_walk is some(was)
        and new_walk is some(walk)
        and me is some(id)
        and walk.is_same_but_for(was, id)
    })

    kept_places = tx.keeps_rule(
      "only an officer can change a walk, or someone else's place on it",
      is_officer or only_own_place,
    )
    proved require kept_places

    only_dismissals = news.all_changes(
      before.news,
      (key, _, message) => message is none and me == key.0,
    )
      and old_news.all_changes(
        before.old_news,
        (key, _, message) => message is none and me == key.0,
      )
    kept_messages =
      tx.keeps_rule("a villager can only dismiss their own messages", is_officer or only_dismissals)
    proved require kept_messages

    // Signing up clears one's own notice.
    only_own_notice =
      notices.all_changes(before.notices, (key, _, notice) => notice is none and me == key.1)
    kept_notices =
      tx.keeps_rule("only an officer can change who is to be told", is_officer or only_own_notice)
    proved require kept_notices

    past_is_fixed = walks.all_old_rows(before.walks, walk => tx.now < walk.ends)
    kept_past = tx.keeps_rule("a walk that's over never changes", past_is_fixed)
    proved require kept_past

    same_outcomes = outcomes.all_changes(before.outcomes, (_, _, _) => false)
      and corrected.all_changes(before.corrected, (_, _, _) => false)
    kept_outcomes =
      tx.keeps_rule("only an officer can record an outcome", is_officer or same_outcomes)
    proved require kept_outcomes

    same_walks = walks.all_changes(before.walks, (_, _, _) => false)
    kept_walks = tx.keeps_rule("an outcome never changes a walk", same_outcomes or same_walks)
    proved require kept_walks

    none_is_lost = corrected.all_old_rows(before.corrected, _ => false)
      and outcomes.all_changes(before.outcomes, (walk_id, old_version, new_version) => {
        was = old_version else return true
        corrected.get((walk_id, was.number)) == was
          and new_version is some(version)
          and version.number > was.number
      })

    kept_versions = tx.keeps_rule("no version of an outcome is altered or lost", none_is_lost)
    proved require kept_versions

    are_of_past_walks = outcomes.all_changes(before.outcomes, (walk_id, _, new_version) => {
      version = new_version else return true
      walks.get(walk_id) is some(walk) and walk.is_over(tx.now) and version.outcome.is_of(walk)
    })

    kept_to_the_day =
      tx.keeps_rule("an outcome has the land and time of a walk that's over", are_of_past_walks)
    proved require kept_to_the_day

    // This can only fail if a clock that's set back has reopened the walk.
    still_fit = walks.all_changes(before.walks, (walk_id, _, new_walk) => {
      version = outcomes.get(walk_id) else return true
      new_walk is some(walk) and version.outcome.is_of(walk)
    })

    tx.guard_rule(
      "a walk that has an outcome keeps its land and its time",
      still_fit,
      message: "That would change a walk that has an outcome. Check the server's clock.",
    )

    all_will_hear = walks.all_changes(before.walks, (walk_id, old_walk, new_walk) => {
      was = old_walk else return true
      was.roster.places.all((id, _) => {
        not is_news_to(id, was, new_walk)
          or after.is_to_be_told(tx.now, walk_id, id)
          or (after.can_sign_in(tx.members, id)
            and news.get((id, walk_id)) is some(message)
            and before.news.get((id, walk_id)) != message)
      })
    })

    tx.guard_rule("nobody on a walk is left unaware of a change to it", all_will_hear)

    all_are_kept = walks.all_changes(before.walks, (id, old_walk, new_walk) => {
      new_walk is not none or canceled.get(id) == old_walk?.billing()
    })

    only_those = canceled.all_changes(before.canceled, (id, _, billing) => {
      not walks.has(id) and before.walks.get(id) is some(was) and billing == was.billing()
    })

    kept_canceled =
      tx.keeps_rule("a canceled walk is kept as it last was", all_are_kept and only_those)
    proved require kept_canceled

    // This isn't an invariant, since an earlier release may have saved two names that read alike.
    people_differ = villagers.all_new_values(
      before.villagers,
      it => it.name,
      name => after.villagers_called(name) == 1,
    )
    plots_differ =
      plots.all_new_values(before.plots, it => it.name, name => after.plots_called(name) == 1)
    tx.guard_rule(
      "no two villagers have the same name, and nor do two plots",
      people_differ and plots_differ,
    )

    same_outskirts = outskirts.all_changes(before.outskirts, (_, _, _) => false)
    are_kept = (same_land and same_outskirts) or after.has_outskirts_from(before, tx.now)
    tx.guard_rule("a past walk keeps the land near it as it was that day", are_kept)

    are_current = walks.all_new_values(
      before.walks,
      walk => walk.roster.survey,
      survey => after.is_current(survey),
    )
    stay_current =
      same_land or after.open_walks(tx.now).all((_, walk) => after.is_current(walk.roster.survey))
    tx.guard_rule("a walk goes by the land as it's recorded now", are_current and stay_current)

    // No mutation needs that guard to stop it, or those in `invariants` on ids and overlaps. The
    // `if` leaves out the tests that break a rule on purpose.
    if not tx.skips_proof {
      proved require if before.is_valid() { after.is_valid() }
      proved require if before.has_walks_in_turn() { after.has_walks_in_turn() }
      proved require if before.is_valid() and before.follows_land(tx.now) {
        after.follows_land(tx.now)
      }
    }
  }

  // These are also tested on all the rows when a new release starts.
  fn invariants(before: State, after: State, edit checks: saved_state.Checks) {
    State { villagers, plots, walks, notices, outcomes, corrected, .. } = after

    ids_agree = plots.all_changes(before.plots, (id, _, plot) => plot is none or plot?.id == id)
    checks.guard_rule("a plot is saved under its own id", ids_agree)

    are_apart = plots.all_changes(before.plots, (id, _, new_plot) => {
      plot = new_plot else return true
      plots.all().values().all(other => other.id == id or not other.area.overlaps(plot.area))
    })

    checks.guard_rule("no two plots overlap", are_apart)

    has_holder = plots.all_new_values(before.plots, plot => plot.holder_id, id => villagers.has(id))
    holders_stay = villagers.all_changes(before.villagers, (id, _, villager) => {
      villager is not none or after.plots_held_by(id).is_empty()
    })

    kept_holders =
      checks.keeps_rule("a plot's holder is in the register", has_holder and holders_stay)
    proved require kept_holders

    are_known = walks.all_new_values(
      before.walks,
      walk => walk.villager_ids(),
      ids => ids.all(id => villagers.has(id)),
    )
    walkers_stay = villagers.all_changes(before.villagers, (id, _, villager) => {
      villager is not none or after.walks_naming(id).is_empty()
    })

    checks.guard_rule("everyone on a walk is in the register", are_known and walkers_stay)

    can_be_found = notices.all_changes(
      before.notices,
      (key, _, notice) => notice is none or villagers.has(key.1),
    )
    untold_stay = villagers.all_changes(before.villagers, (id, _, villager) => {
      villager is not none or notices.all().keys().all(key => key.1 != id)
    })

    checks.guard_rule("everyone to be told is in the register", can_be_found and untold_stay)

    are_listed = outcomes.all_new_values(
      before.outcomes,
      version => version.outcome.villager_ids(),
      ids => ids.all(id => villagers.has(id)),
    )
    were_listed = corrected.all_new_values(
      before.corrected,
      version => version.outcome.villager_ids(),
      ids => ids.all(id => villagers.has(id)),
    )
    named_stay = villagers.all_changes(before.villagers, (id, _, villager) => {
      villager is not none or after.version_naming(id) is none
    })

    checks.guard_rule(
      "everyone whom an outcome has named is in the register",
      are_listed and were_listed and named_stay,
    )

    are_in_turn = walks.all_changes(before.walks, (id, _, new_walk) => {
      walk = new_walk else return true
      after.walk_during(walk.starts, walk.ends, except_id: id) is none
    })

    checks.guard_rule("no two walks overlap", are_in_turn)
  }
}

// Whether a change to a walk is one that this villager, who was on it, has to hear of.
fn is_news_to(villager_id: Str, was: Walk, changed: Walk?) -> Bool {
  walk = changed else return true
  walk.starts != was.starts
    or walk.ends != was.ends
    or walk.meeting_place != was.meeting_place
    or (walk.roster.survey != was.roster.survey and not walk.roster.places.has(villager_id))
}

fn State.is_current(self, survey: Survey) -> Bool {
  @plots.get(survey.plot.id) is some(plot) and survey == @survey_of(plot)
}

// Whether just the past walks have outskirts, each as it was before this change.
fn State.has_outskirts_from(self, before: State, now: Moment) -> Bool {
  village = before.plots.all().values()
  before.walks.all().to_map().all((id, walk) => {
    if not before.is_past(now, id, walk) { return not @outskirts.has(id) }
    @outskirts.get(id) == (before.outskirts.get(id) else walk.roster.survey.outskirts(village))
  })
}

fn State.villagers_called(self, name: Str) -> Int {
  @villagers.all().values().count(villager => is_same_name(villager.name, name))
}

fn State.plots_called(self, name: Str) -> Int {
  @plots.all().values().count(plot => is_same_name(plot.name, name))
}
