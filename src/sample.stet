// Fills an empty register with the sample village.
import calls
import server/backend { Staff }
import ../share/land { Area }
import ./sample_village { Parcel, Resident }
import ./state { State }
import ./survey { Plot }
import ./villagers { Details }

// The sample's rows have their tables' names as ids, such as "amina" and "old_well".
export mutation load(_: Staff, edit db: State) {
  if db.villagers.size() > 0 {
    fail calls.invalid("The sample can only be loaded while the register is empty.")
  }

  for resident in Resident.all {
    details = Details { name: resident.full_name, home: resident.home, phone: resident.phone }
    villagers.save(edit db, resident.name, details)
  }

  for parcel in Parcel.all { db.plots.put(parcel.name, plot_of(parcel)) }
}

fn plot_of(parcel: Parcel) -> Plot {
  (left, top, right, bottom) = parcel.edges
  Plot {
    id: parcel.name,
    name: parcel.title,
    holder_id: parcel.holder.name,
    crop: parcel.crop,
    area: Area { left, top, right, bottom },
  }
}
