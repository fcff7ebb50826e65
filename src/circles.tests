import ./records { Entry, Party }
import ./samples { declined, entry, key, organization, party }

// Returns the ids of the records that a decline covers.
fn closed(parties: [Party], entries: [Entry] = []) -> Text {
  circles = find(Directory(parties), ledger.combine(entries))
  var ids = List<Text>()
  for place, one in parties {
    if circles.declined_by[place] is not none { ids.push(one.key.id) }
  }

  ids.join(" ")
}

test "a decline anywhere in a chain of merges covers all of it, and nobody else" {
  var parties = [
    party("s1", into: "s2"),
    party("s2", of: "c1"),
    party("c1", into: "c2"),
    party("c2", of: "h1"),
    party("c3", of: "h2"),
    party("h1", into: "h2"),
    party("h2"),
    party("c9"),
  ]
  expect closed(parties) == ""

  parties[each(0..7)].has_declined = true
  expect closed(parties) == "s1 s2 c1 c2 c3 h1 h2"
}

test "a household's decline follows a member who's merged out of it" {
  expect closed([
    declined(party("h1")),
    party("c1", of: "h1", into: "c2"),
    party("c2", of: "h2"),
    party("h2"),
  ]) == "h1 c1 c2 h2"
}

test "a decline covers everyone with that email, even where it matches no one household" {
  expect closed([
    party("c1", email: "a@x"),
    party("c2", email: "A@X"),
    party("c3", email: "b@x"),
    declined(party("s1", email: "a@x")),
  ]) == "c1 c2 s1"
}

test "a decline covers the same name at the same address, and not a neighbor" {
  expect closed([
    Party { ..party("h1"), address: "1 Elm St.\nDover" },
    Party { ..party("c1", of: "h1"), name: "Ann Lee" },
    Party { ..party("c2"), name: "Bo Lee", address: "1 Elm St, Dover" },
    Party { ..party("c3"), name: "Ann Lee" },
    Party { ..declined(party("s1")), name: "ANN LEE", address: "1 elm st, dover" },
  ]) == "h1 c1 s1"
}

test "a decline covers the contact that an import made for the same payer" {
  booked = Entry { ..entry("g1", "2026-01-01", 5, "c1"), copy_of: key("d1") }
  online = entry("d1", "2026-01-01", 5, "s1")
  expect closed([party("c1"), declined(party("s1"))], [booked, online]) == "c1 s1"
  expect closed([declined(organization("c1")), party("s1")], [booked, online]) == "c1"
}

test "a decline doesn't cover the others who are thanked for a gift" {
  gift = Entry { ..entry("g1", "2026-01-01", 5, "c1"), credited: [key("c2")] }
  expect closed([declined(party("c1")), party("c2")], [gift]) == "c1"
}
