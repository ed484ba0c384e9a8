// The words that the district's streets are named with. They come in families that sound alike.

// A hint tells a name from its sound-alikes when it's read out to a caller.
pub table Name | label: Str | hint: Str {
  beach        | "Beach"    | "as in sand"
  beech        | "Beech"    | "as in the tree"
  bell         | "Bell"     | "as in ringing"
  berry        | "Berry"    | "as in raspberry"
  birch        | "Birch"    | "as in the silver tree"
  bridge       | "Bridge"   | "as in crossing a river"
  cable        | "Cable"    | "as in wire"
  cherry       | "Cherry"   | "as in the fruit with a stone"
  church       | "Church"   | "as in Sunday service"
  clark        | "Clark"    | "as in the surname"
  elm          | "Elm"      | "as in the tree"
  fell         | "Fell"     | "as in tumbled"
  ferry        | "Ferry"    | "as in the boat"
  gill         | "Gill"     | "as in how a fish breathes"
  helm         | "Helm"     | "as in steering a ship"
  hill         | "Hill"     | "as in a slope"
  lark         | "Lark"     | "as in the songbird"
  lime         | "Lime"     | "as in the green fruit"
  manor        | "Manor"    | "as in a grand house"
  mill         | "Mill"     | "as in grinding flour"
  park         | "Park"     | "as in swings and grass"
  peach        | "Peach"    | "as in the fuzzy fruit"
  perch        | "Perch"    | "as in where a bird sits"
  pine         | "Pine"     | "as in cones and needles"
  quay         | "Quay"     | "as in where boats tie up"
  ridge        | "Ridge"    | "as in a mountain's crest"
  stable       | "Stable"   | "as in horses"
  tanner       | "Tanner"   | "as in making leather"
  vine         | "Vine"     | "as in grapes"
  well         | "Well"     | "as in drawing water"
}

pub table Kind | label: Str | short: Str {
  street       | "Street"   | "St"
  road         | "Road"     | "Rd"
  lane         | "Lane"     | "Ln"
  avenue       | "Avenue"   | "Ave"
  way          | "Way"      | "Wy"
}
