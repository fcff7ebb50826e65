import ./books { Books }
import ./records { BadRecords, Entry, Page, Snapshot }
import ./samples { day, entry, key, organization, party }

// c1 and c2 are a couple, and s1 is c1 online. c3 is a friend, and c4 is a firm or a fund.
fn describe(entries: [Entry]) -> Text {
  parties = [
    party("h1"),
    party("c1", of: "h1"),
    party("c2", of: "h1"),
    party("s1", of: "c1"),
    party("c3"),
    party("s3", of: "c3"),
    organization("c4"),
  ]
  pages = [Page { key: key("f1"), owner: key("s1") }]
  all = Books(Snapshot { parties, entries, pages }, day("2026-11-15"))
  [credit] = all.credits else panic("the entries are one gift")
  payer = if credit.payer is some(place) { parties[place].name } else { "nobody" }
  thanks = credit.thanked.map((household, role) => ", {parties[household].name} {role.name}")
  "{payer} paid{thanks.join("")}"
}

fn paid(id: Str, payer: Str, via: Via = :direct, credited: [Str] = []) -> Entry {
  Entry { ..entry(id, "2026-05-01", 100, payer), via, credited: credited.map(one => key(one)) }
}

test "the payer of a plain gift is thanked" {
  expect describe([paid("g1", "c1")]) == "c1 paid, h1 gave"
  expect describe([paid("g1", "")]) == "nobody paid"
}

test "a gift through an employer or a fund thanks the people behind it" {
  expect describe([paid("g1", "c4", :payroll, ["c1"])]) == "c4 paid, h1 gave"
  expect describe([paid("g1", "c4", :employer_match, ["c1"])]) == "c4 paid, h1 matched"
  expect describe([paid("g1", "c4", :family_fund, ["c1", "c2", "c3"])])
    == "c4 paid, h1 gave, c3 gave"
}

test "a match that's entered under the employee isn't their own gift" {
  expect describe([paid("g1", "c1", :employer_match)]) == "c1 paid, h1 matched"
}

test "a gift on a friend's page thanks both" {
  expect describe([Entry { ..paid("d1", "s3"), page: key("f1") }]) == "s3 paid, c3 gave, h1 raised"
  expect describe([paid("g1", "c3", credited: ["c1"])]) == "c3 paid, c3 gave, h1 raised"
}

test "a gift on your own page is thanked once" {
  expect describe([Entry { ..paid("d1", "s1"), page: key("f1") }]) == "s1 paid, h1 gave"
}

test "what each server knows of a gift is put together" {
  booked = Entry { ..paid("g1", "c4", :family_fund), copy_of: key("d1") }
  online = Entry { ..paid("d1", "s3"), page: key("f1") }
  expect describe([booked, online]) == "c4 paid, c3 gave, h1 raised"
  expect describe([online, booked]) == "c4 paid, c3 gave, h1 raised"
}

test "a gift that names missing records is refused" {
  expect describe([
    Entry { ..paid("d1", "s9", credited: ["s8"]), page: key("f9") },
  ]) fails BadRecords {
    problems: [
      "donation:d1 refers to supporter:s9, which is missing",
      "donation:d1 refers to page:f9, which is missing",
      "donation:d1 refers to supporter:s8, which is missing",
    ],
  }
}
