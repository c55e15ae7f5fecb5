// Mwangaza, a village that's made up, for trying the app.
import ../share/land { Crop }

pub table Resident | full_name: Str   | home: Str                                | phone: Str {
  amina            | "Amina Juma"     | "Blue door beside the old well"          | "0700 555 101"
  baraka           | "Baraka Otieno"  | "Last house before the baobab"           | "0700 555 102"
  chausiku         | "Chausiku Mrema" | "Under the big mango tree"               | ""
  daudi            | "Daudi Kimaro"   | "At the mill, or the house behind it"    | "0700 555 104"
  eshe             | "Eshe Wanjiru"   | "Green gate on the school road"          | "0700 555 105"
  faraji           | "Faraji Moshi"   | "Tin roof at the top of the hill"        | ""
  grace            | "Grace Achieng"  | "Next to the chapel"                     | "0700 555 107"
  halima           | "Halima Said"    | "The weaver's house, with the red porch" | "0700 555 108"
  imani            | "Imani Lyimo"    | "Past the beehives. Mind the dog"        | ""
  jabari           | "Jabari Mwangi"  | "With his goats until noon"              | "0700 555 110"
  kesi             | "Kesi Ndege"     | "Yellow house by the footbridge"         | "0700 555 111"
  lulu             | "Lulu Hassan"    | "Her stall at the market"                | "0700 555 112"
  musa             | "Musa Kiptoo"    | "Stone house on the ridge"               | ""
  neema            | "Neema Shayo"    | "Behind the guava trees"                 | "0700 555 114"
  omari            | "Omari Bakari"   | "The bicycle repair shed"                | "0700 555 115"
  pendo            | "Pendo Massawe"  | "First door on the terrace path"         | ""
  rehema           | "Rehema Ali"     | "The clinic, on weekdays"                | "0700 555 117"
  simon            | "Simon Kariuki"  | "The teacher's house"                    | "0700 555 118"
  tumaini          | "Tumaini Mollel" | "Above the tea shop"                     | "0700 555 119"
  zawadi           | "Zawadi Temba"   | "The seed store"                         | "0700 555 120"
}

// A plot's edges are its left, top, right and bottom.
pub table Parcel | title: Str      | holder: Resident | crop: Crop  | edges: (Int, Int, Int, Int) {
  acacia_top     | "Acacia Top"    | :eshe            | :millet     | (3, 1, 7, 4)
  sunrise_field  | "Sunrise Field" | :baraka          | :sunflowers | (7, 1, 10, 5)
  baobab_corner  | "Baobab Corner" | :baraka          | :beans      | (10, 2, 14, 5)
  stony_ridge    | "Stony Ridge"   | :musa            | :maize      | (14, 1, 17, 5)
  goat_path      | "Goat Path"     | :jabari          | :beans      | (1, 4, 4, 7)
  mango_grove    | "Mango Grove"   | :chausiku        | :orchard    | (4, 4, 7, 8)
  old_well       | "Old Well"      | :amina           | :maize      | (7, 5, 11, 8)
  long_acre      | "Long Acre"     | :grace           | :millet     | (11, 5, 14, 9)
  windy_hill     | "Windy Hill"    | :faraji          | :sunflowers | (14, 5, 18, 7)
  reed_bed       | "Reed Bed"      | :kesi            | :maize      | (1, 7, 4, 10)
  mill_yard      | "Mill Yard"     | :daudi           | :homestead  | (4, 8, 8, 10)
  three_stones   | "Three Stones"  | :halima          | :beans      | (8, 8, 11, 11)
  weavers_rest   | "Weaver's Rest" | :halima          | :homestead  | (11, 9, 14, 11)
  guava_bank     | "Guava Bank"    | :neema           | :orchard    | (14, 7, 17, 11)
  beehive_strip  | "Beehive Strip" | :imani           | :millet     | (17, 7, 19, 10)
  lower_terrace  | "Lower Terrace" | :pendo           | :sunflowers | (3, 10, 8, 13)
  market_garden  | "Market Garden" | :lulu            | :maize      | (8, 11, 13, 13)
  far_field      | "Far Field"     | :omari           | :beans      | (13, 11, 17, 13)
}

// A walk is `days` from today. Its holder and neighbors have signed up, unless they're `missing`.
pub data Outing {
  parcel: Parcel,
  days: Int,
  hour: Int,
  meeting_place: Str,
  missing: List<Resident> = [],
  witness: Resident? = none,
  onlookers: List<Resident> = [],
}

pub const outings: List<Outing> = [
  Outing { parcel: :reed_bed, days: -4, hour: 8, meeting_place: "The footbridge", witness: :simon },
  Outing {
    parcel: :goat_path,
    days: -2,
    hour: 8,
    meeting_place: "Jabari's goat pen",
    missing: [:eshe],
    witness: :rehema,
  },
  Outing {
    parcel: :old_well,
    days: 1,
    hour: 8,
    meeting_place: "The well",
    missing: [:grace, :daudi],
    witness: :simon,
    onlookers: [:zawadi, :kesi],
  },
  Outing {
    parcel: :mango_grove,
    days: 1,
    hour: 10,
    meeting_place: "The big mango tree",
    witness: :rehema,
    onlookers: [:tumaini],
  },
  Outing {
    parcel: :three_stones,
    days: 1,
    hour: 15,
    meeting_place: "The middle stone",
    missing: [:lulu],
  },
  Outing {
    parcel: :long_acre,
    days: 2,
    hour: 8,
    meeting_place: "The chapel steps",
    missing: [:grace, :baraka, :faraji],
    witness: :tumaini,
    onlookers: [:musa, :omari, :zawadi],
  },
  Outing { parcel: :lower_terrace, days: 3, hour: 9, meeting_place: "The top of the terrace path" },
  Outing {
    parcel: :windy_hill,
    days: 5,
    hour: 8,
    meeting_place: "Faraji's gate",
    missing: [:musa, :imani, :grace],
  },
]
