test "a name is measured in letters, and compared without its case" {
  expect objection_to("É".repeat(14), []) is none
  expect objection_to("É".repeat(15), []) == Objection.too_long
  expect objection_to("ZOË", [Player { name: "Zoë", team: :red }]) == Objection.taken
}

test "there's room for twenty-two" {
  everyone = List.filled_by(22, n => Player { name: "Cousin {n}", team: :red })
  expect objection_to("Ann", everyone[1..]) is none
  expect objection_to("Ann", everyone) == Objection.full
}
