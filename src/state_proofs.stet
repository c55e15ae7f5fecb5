// What's true of every village that the mutations can save, and what follows from that. A new
// village starts out so, and `State.rules` proves that each change keeps it so.
part of state

// Whether the plots are under their own ids, and don't overlap.
pub spec fn State.is_valid(self) -> Bool {
  @has_plots_apart() and every id: Text {
    if @plots.row(id) is some(plot) { plot.id == id }
  }
}

spec fn State.has_plots_apart(self) -> Bool {
  every id: Text, other_id: Text {
    if id != other_id and @plots.row(id) is some(plot) and @plots.row(other_id) is some(other) {
      not plot.area.overlaps(other.area)
    }
  }
}

spec fn State.has_walks_in_turn(self) -> Bool {
  every id: Text, other_id: Text {
    if id != other_id and @walks.row(id) is some(walk) and @walks.row(other_id) is some(other) {
      walk.ends <= other.starts or other.ends <= walk.starts
    }
  }
}

// Whether each walk that isn't over goes by the land as it's recorded.
pub spec fn State.follows_land(self, now: Moment) -> Bool {
  every id: Text {
    if @walks.row(id) is some(walk) and now < walk.ends { @has_land_of(walk.roster.survey) }
  }
}

// Whether the survey has a saved plot, and exactly the saved plots that touch it.
pub spec fn State.has_land_of(self, survey: Survey) -> Bool {
  Survey { plot, around } = survey
  @plots.row(plot.id) == plot
    and (every other in around {
      @plots.row(other.id) == other and other.id != plot.id and plot.area.touches(other.area)
    })
    and every id: Text {
      if @plots.row(id) is some(other) and id != plot.id and plot.area.touches(other.area) {
        around.has(other)
      }
    }
}

pub proof fn a_new_village_is_valid(now: Moment) {
  claim State {}.is_valid() and State {}.has_walks_in_turn() and State {}.follows_land(now)
}

pub proof fn it_lasts_until_the_next_change(db: State, now: Moment, later: Moment) {
  require db.follows_land(now) and now <= later
  claim db.follows_land(later)
}

// ## The harm that must never happen, in terms of the saved plots and not a walk's copy of them

pub proof fn no_witness_holds_land_there(
  db: State,
  now: Moment,
  walk_id: Text,
  witness_id: Text,
  plot_id: Text,
) {
  require db.is_valid() and db.follows_land(now)
  claim if db.walks.row(walk_id) is some(walk)
      and now < walk.ends
      and walk.roster.places.get(witness_id) == some(Role.witness) {
    db.plots.row(walk.roster.survey.plot.id) is some(walked)
      and if db.plots.row(plot_id) is some(held) and held.holder_id == witness_id {
        not walked.area.touches(held.area)
      }
  }
}

pub proof fn a_ready_walk_misses_nobody(db: State, now: Moment, walk_id: Text, plot_id: Text) {
  require db.is_valid() and db.follows_land(now)
  claim if db.walks.row(walk_id) is some(walk) and now < walk.ends and walk.roster.is_ready() {
    db.plots.row(walk.roster.survey.plot.id) is some(walked)
      and walk.roster.places.has(walked.holder_id)
      and if db.plots.row(plot_id) is some(other)
          and walked.area.shared_edge(other.area) is not none {
            walk.roster.places.has(other.holder_id)
          }
  }
}
