// Fills an empty register with the sample village.
import calls
import time
import server/backend { ServerZone, Staff, Tx }
import ../share/land { Area }
import ./plots
import ./roster { Refusal, Role, Roster }
import ./sample_village { Outing, outings, Parcel, Resident }
import ./scheduling
import ./state { State }
import ./survey { Plot, Survey }
import ./village_time
import ./villagers { Details }
import ./walk { Walk }

// The sample's rows have their tables' names as ids, such as "amina" and "old_well".
export mutation load(officer: Staff, edit db: State, edit tx: Tx, zone: ServerZone) {
  claim if succeeds and (old db).is_valid() { db.is_valid() and db.follows_land(tx.now) }

  if db.villagers.size() > 0 {
    fail calls.invalid("The sample can only be loaded while the register is empty.")
  }

  for resident in Resident.all {
    details = Details { name: resident.full_name, home: resident.home, phone: resident.phone }
    villagers.save(edit db, resident.name, details)
  }

  for parcel in Parcel.all {
    invariant if (old db).is_valid() { db.is_valid() }

    Plot { id, name, holder_id, crop, area } = plot_of(parcel)
    plot = plots.checked(db, officer, id, plots.Details { name, holder_id, crop, area })
    db.plots.put(id, plot)  // There's no walk yet for it to change.
  }

  today = zone.to_local(tx.now).date
  for outing in outings {
    day = today.plus_days(outing.days) else never
    starts = village_time.moment(zone, day, time.TimeOfDay.of(outing.hour, 0, 0) else never)
    roster = roster_of(db, outing) catch _ { panic("the sample follows the rules") }
    ends = starts + 90m
    if db.walk_during(starts, ends, except_id: outing.parcel.name) is not none {
      panic("the sample's walks don't overlap")
    }

    db.walks.insert(outing.parcel.name, Walk {
      starts,
      ends,
      meeting_place: outing.meeting_place,
      roster,
    })
  }

  // This changes nothing here, but is how a proof knows that the walks go by the land.
  scheduling.resurvey(edit db, edit tx)
}

fn plot_of(parcel: Parcel) -> Plot {
  (left, top, right, bottom) = parcel.edges
  Plot {
    id: parcel.name,
    name: parcel.title,
    holder_id: parcel.holder.name,
    crop: parcel.crop,
    area: Area { left, top, right, bottom },
  }
}

fn roster_of(db: State, outing: Outing) -> Roster {
  survey = db.survey_of(plot_of(outing.parcel))
  var roster = Roster(survey, 3)
  for resident in Resident.all {
    if role_of(resident, outing, survey) is some(role) {
      roster = roster.with_place(resident.name, role)
    }
  }

  roster
}

fn role_of(resident: Resident, outing: Outing, survey: Survey) -> Role? {
  match survey.tie_of(resident.name) {
    _ if outing.missing.has(resident) => none
    _ if outing.witness == resident => :witness
    _ if outing.onlookers.has(resident) => :onlooker
    :holder => :holder
    :neighbor => :neighbor
    else => none
  }
}
