import ./records { BadRecords }
import ./samples { organization, party }

// Returns the id of each record's household, in the records' order.
fn homes(parties: [Party]) -> Text {
  Directory(parties).homes.map(home => parties[home].key.id).join(" ")
}

test "a contact is in their household, or else is one" {
  expect homes([party("h1"), party("c1", of: "h1"), party("c2")]) == "h1 h1 c2"
}

test "merges are followed to the end, on both servers" {
  expect homes([
    party("s1", into: "s2"),
    party("s2", of: "c1"),
    party("c1", into: "c2"),
    party("c2", into: "c3"),
    party("c3", of: "h1"),
    party("h1", into: "h2"),
    party("h2"),
  ]) == "h2 h2 h2 h2 h2 h2 h2"
}

test "a merged contact moves to the survivor's household" {
  expect homes([party("h1"), party("h2"), party("c1", of: "h1", into: "c2"), party("c2", of: "h2")])
    == "h1 h2 h2 h2"
}

test "a link that a merge lost is recovered, unless the old records disagree" {
  people = [party("c1"), party("c2"), party("s1", of: "c1", into: "s3"), party("s3")]
  expect homes(people) == "c1 c2 c1 c1"
  expect homes(people + [party("s2", of: "c2", into: "s3")]) == "c1 c2 s3 s3 s3"
}

test "a supporter is matched by email, however it's typed, and even to a merged record" {
  expect homes([
    party("c1", into: "c2", email: "Ann@Example.org"),
    party("c2"),
    party("s1", email: " ann@example.ORG "),
  ]) == "c2 c2 c2"
}

test "a link outranks an email, and lends its household to the same address" {
  expect homes([party("c1"), party("c2", email: "a@x"), party("s1", of: "c1", email: "a@x")])
    == "c1 c2 c1"
  expect homes([party("c1"), party("s1", email: "a@x"), party("s2", of: "c1", email: "a@x")])
    == "c1 c1 c1"
}

test "an email that two households have matches neither" {
  expect homes([party("c1", email: "a@x"), party("c2", email: "a@x"), party("s1", email: "a@x")])
    == "c1 c2 s1"
}

test "online supporters with the same email are one household" {
  expect homes([party("s1", into: "s3", email: "a@x"), party("s2", email: "a@x"), party("s3")])
    == "s3 s3 s3"
}

test "a filler or an organization's email matches no person" {
  expect homes([party("c1", email: "n/a"), party("s1", email: "n/a")]) == "c1 s1"
  expect homes([organization("c1", "a@x"), party("c2", email: "a@x"), party("s1", email: "a@x")])
    == "c1 c2 c2"
}

test "missing records are all reported" {
  expect homes([party("c1", of: "h9"), party("s1", into: "s9")]) fails BadRecords {
    problems: [
      "contact:c1 refers to household:h9, which is missing",
      "supporter:s1 refers to supporter:s9, which is missing",
    ],
  }
}

test "merges that go round in a circle are refused" {
  expect homes([party("c1", into: "c2"), party("c2", into: "c1")]) fails BadRecords { .. }
  expect homes([party("c1", into: "c1")]) fails BadRecords { .. }
}
