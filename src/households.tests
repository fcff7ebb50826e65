import ./samples { organization, party }

fn only_household(parties: [Party]) -> Household {
  [household] = list(Directory(parties)) else panic("the records are one household")
  household
}

fn dead(take one: Party) -> Party { Party { ..one, is_deceased: true } }

test "the database's details come first, and the service's fill the gaps" {
  found = only_household([
    Party { ..party("s1", of: "c1", email: " ann@x "), address: "Old Road" },
    Party { ..party("h1"), address: "1 Elm St" },
    party("c1", of: "h1", email: "n/a"),
    party("c2", into: "c1", email: "stale@x"),
  ])
  expect found == Household { place: 1, address: "1 Elm St", email: "ann@x" }
}

test "a widow is written to, and not at her husband's email" {
  found = only_household([
    party("h1"),
    dead(party("c1", of: "h1", email: "his@x")),
    party("c2", of: "h1"),
    party("s1", email: "his@x"),
  ])
  expect found == Household { place: 0 }
}

test "there may be nobody to write to" {
  expect only_household([party("h1")]).obstacle == :no_members
  expect only_household([organization("c1"), party("s1", of: "c1")]).obstacle == :organization
  expect only_household([dead(party("c1")), party("s1", of: "c1")]).obstacle == :deceased
  expect only_household([dead(party("c1", into: "c2")), party("c2")]).obstacle == :deceased
}
