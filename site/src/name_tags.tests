import ../../share/land { Area }

test "the tags of two short sides don't cover each other, whichever comes first" {
  plot = Area { left: 4, top: 4, right: 7, bottom: 7 }
  split = each(5, 6)
  neighbors = [
    Area { left: 4, top: 3, right: split, bottom: 4 },
    Area { left: split, top: 3, right: 7, bottom: 4 },
  ]
  [first, second] =
    spots(neighbors.map(it => (plot.shared_edge(it) else never, Text("Chausiku"))), 1.0) else never
  expect first.y - second.y >= 18.0
}

test short_name {
  "Mwanaisha Juma"     => "Mwanaisha"
  "Abdulrahman Said"   => "Abdulrah…"
  "Александра Петрова" => "Александ…"
  "ወልደገብርኤልማርያም ጁማ"    => "ወልደገብርኤል…"
}
