// Officers record and correct what each walk agreed. walks.stet shows the latest to everyone.
import calls { Seen }
import zone { LocalTime }
import server/backend { ServerZone, Staff, Tx }
import server/private_rows { Private }
import ./access
import ./account
import ./outcome { Lack, longest_note, Outcome, Refusal, Report }
import ./places { Candidate }
import ./state { Paperwork, State, Version }
import ./survey { Plot }
import ./walks { Summary }

// The latest version that a screen showed. Its number is 0 if there was none.
pub data LatestVersion { walk_id: Text, number: Int }

// `report` is none if the walk didn't take place.
export mutation record(
  officer: Staff,
  edit db: State,
  edit tx: Tx,
  seen: Seen<LatestVersion>,
  report: Report?,
) {
  spec id = seen.value.walk_id
  claim succeeds == is_recordable(old db, (old tx).now, seen.value, report)
  claim if fails {
    identical(db, old db)
  } else {
    db.outcomes.row(id) is some(saved)
      and saved.number == seen.value.number + 1
      and saved.outcome.says(report)
      and db.outcomes.differs_only_at(old db.outcomes, id)
  }

  walk_id = seen.value.walk_id
  walk = access.past_walk(db, access.officer(officer), walk_id, tx.now)
  latest = db.outcomes.get(walk_id)
  number = latest?.number else 0
  seen.check_unchanged(
    LatestVersion { walk_id, number },
    message: "Another version has just been saved. Check that first.",
  )

  if report?.witness_id is some(witness_id) { _ = access.villager(db, officer, witness_id) }
  survey = walk.roster.survey
  outcome = Outcome(survey, walk.starts, report) catch refusal {
    fail calls.invalid(explained(db, survey.plot, refusal))
  }

  paperwork = Paperwork {
    notes: report?.notes() else Map(),
    officer_name: account.known_as(db, tx.user_id),
    officer_email: tx.members.get(tx.user_id)?.name else panic("an officer has an account"),
    saved_at: tx.now,
  }

  if latest is some(version) { db.corrected.insert((walk_id, number), version) }
  db.outcomes.put(walk_id, Version {
    number: number + 1,
    outcome,
    paperwork: Private(walk_id, paperwork),
  })
}

spec fn is_recordable(db: State, now: Moment, seen: LatestVersion, report: Report?) -> Bool {
  db.walks.row(seen.walk_id) is some(walk)
    and walk.ends <= now
    and seen.number == (db.outcomes.row(seen.walk_id)?.number else 0)
    and if report is some(said) {
      said.is_allowed(walk.roster.survey)
        and if said.witness_id is some(id) { db.villagers.row(id) is not none }
    }
}

fn explained(db: State, plot: Plot, refusal: Refusal) -> Text {
  match refusal {
    :other_land => "Those aren't the people and the sides that this walk had."
    :not_independent => "Nobody can witness for a plot that they held or bordered that day."
    :lacks(beyond, lack) => {
      (holder, neighbor) = (db.villager_name(plot.holder_id), db.villager_name(beyond.holder_id))
      "The side with {beyond.name} {what_it_lacks(lack, holder, neighbor)}."
    }
  }
}

fn what_it_lacks(lack: Lack, holder: Str, neighbor: Str) -> Text {
  match lack {
    :holder => "can't be agreed unless {holder} came"
    :neighbor => "can't be agreed unless {neighbor} came"
    :witness => "can't be agreed without a witness"
    :either if holder == neighbor => "can't be disputed unless {holder} came"
    :either => "can't be disputed unless {holder} or {neighbor} came"
    :note => "needs a note that says what's disputed"
    :shorter_note => "has a note of over {longest_note} characters"
  }
}

// Who was allowed to witness a walk, by name.
export query witnesses(officer: Staff, db: State, walk_id: Text) -> List<Candidate> {
  survey = access.walk(db, access.officer(officer), walk_id).roster.survey
  allowed = access.register(db, officer).keys().filter(id => survey.tie_of(id) is :independent)
  allowed.map(id => Candidate { id, name: db.villager_name(id) }).sorted_by(it => it.name[..])
}

// One version, as officers see it. `notes` is by the id of the plot beyond.
pub data ShownVersion {
  key number: Int,
  summary: Summary,
  notes: Map<Text, Text>,
  officer_name: Text,
  officer_email: Text,
  saved_at: LocalTime,
}

// Gives the latest first.
export query versions(
  officer: Staff,
  db: State,
  zone: ServerZone,
  walk_id: Text,
) -> List<ShownVersion> {
  access.versions(db, officer, walk_id).map(version => {
    Paperwork { notes, officer_name, officer_email, saved_at } = access.paperwork(officer, version)
    ShownVersion {
      number: version.number,
      summary: walks.summary(db, version.outcome),
      notes,
      officer_name,
      officer_email,
      saved_at: zone.to_local(saved_at),
    }
  })
}
