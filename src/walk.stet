// One walk, as it's saved.
import server/store
import ./roster { Roster }

pub type MeetingPlace = Text
  where not it.is_blank() and it.char_count() <= 100, "Say where to meet, in up to 100 characters."

pub data Walk { starts: Moment, ends: Moment, meeting_place: MeetingPlace, roster: Roster }
  where starts < ends

pub data WalkIndexes { ends: store.Index<Moment> }

pub WalkIndexes is store.Indexes<Text, Walk> {
  fn add_keys(edit self, _id: Text, walk: Walk) { @ends.add(walk.ends) }
}

// When and where a walk meets.
pub data Meeting { starts: Moment, ends: Moment, place: Text }

pub fn Walk.meeting(self) -> Meeting {
  Meeting { starts: @starts, ends: @ends, place: @meeting_place }
}

// That and its plot's name, which is all that's kept of a walk once it's canceled.
pub data NamedMeeting { plot_name: Text, meeting: Meeting }

pub fn Walk.named_meeting(self) -> NamedMeeting {
  NamedMeeting { plot_name: @plot_name(), meeting: @meeting() }
}

pub fn Walk.is_over(self, now: Moment) -> Bool { @ends <= now }

pub fn Walk.plot_name(self) -> Text { @roster.survey.plot.name }

// One walk may start just as another ends.
pub fn Walk.overlaps(self, starts: Moment, ends: Moment) -> Bool {
  @starts < ends and starts < @ends
}

// Everyone whose name the walk's page shows.
pub fn Walk.villager_ids(self) -> List<Text> {
  Roster { survey, places, .. } = @roster
  [survey.plot.holder_id] + survey.around.map(plot => plot.holder_id) + places.keys()
}

// Whether the two differ in nothing but this villager's place. It compares whole walks, so a field
// that's added later is covered too.
pub fn Walk.is_same_but_for(self, other: Walk, villager_id: Str) -> Bool {
  Walk { ..self, roster: other.roster } == other
    and @roster.is_same_but_for(other.roster, villager_id)
}
