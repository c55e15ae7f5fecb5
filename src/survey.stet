// Plots, as the registry records them.
import ../share/land { Area, Crop }

pub type PlotName = Text
  where not it.is_blank() and it.char_count() <= 40, "Enter a name of up to 40 characters."

pub data Plot { id: Text, name: PlotName, holder_id: Text, crop: Crop, area: Area }
