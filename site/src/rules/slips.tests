expect is_forgiven("brich", "birch") and is_forgiven("chrch", "church")
expect not is_forgiven("mall", "mill") and not is_forgiven("perch", "birch")

test "in a short name, only a swap or a slip that still sounds like it is forgiven" {
  expect is_forgiven("flel", "fell") and is_forgiven("fekl", "fell")
  expect is_one_slip_from("fxll", "fell") and not is_forgiven("fxll", "fell")
}

expect names_meant("Perxh", ["Peach", "Perch"]) == ["Perch"]
expect names_meant("Peach", ["Peach", "Perch"]).is_empty()

test "whatever is typed is forgiven as itself" (typed: Text, other: Text) {
  expect is_forgiven(typed, other) or typed != other
}
