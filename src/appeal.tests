import ./records { Entry, Party, Snapshot }
import ./samples { day, declined, entry, key, organization, party }
import ./ledger

// Returns each household's letter, and then the reasons for leaving the others off.
fn outcome(parties: [Party], entries: [Entry] = []) -> List<Text> {
  appeal = make(Books(Snapshot { parties, entries }, day("2026-11-15")), Rules {})
  letters = appeal.requests.map(one => "{parties[one.household.place].name} {one.letter.name}")
  letters + appeal.omissions.map(
    one => "{parties[one.household].name} off: " + match one.reason {
      :declined(record) => "{parties[record].name} declined"
      :nobody_to_ask(obstacle) => "{obstacle.name}"
      :gift_awaited => "awaited"
      :may_be_supporter(other) => "may be {parties[other].name}"
    }
  )
}

const long_ago = entry("g1", "2020-01-01", 50, "c1")

test "a donor who moved online, or to a family fund, isn't missed" {
  parties = [party("c1", email: "a@x"), party("s1", email: "a@x"), organization("c2")]
  grant = Entry { ..entry("g2", "2026-03-01", 50, "c2"), via: :family_fund, credited: [key("c1")] }
  expect outcome(parties, [long_ago]) == ["c1 we_miss_you", "c2 off: organization"]
  expect outcome(parties, [long_ago, each(grant, entry("d1", "2026-03-01", 50, "s1"))])
    == ["c1 thank_you", "c2 off: organization"]
}

test "a decline on a record that was merged away keeps the household off" {
  parties = [party("h1"), party("c1", of: "h1"), party("s1", of: "c1")]
  expect outcome(parties + [declined(party("s2", into: "s1"))], [long_ago])
    == ["h1 off: s2 declined"]
}

test "a household isn't missed while its gift is on the way" {
  pending = Entry { ..entry("d1", "2026-11-14", 50, "s1"), status: :pending }
  expect outcome([party("c1"), party("s1", of: "c1")], [long_ago, pending]) == ["c1 off: awaited"]
}

test "a household isn't missed if it may be a duplicate of one that gives" {
  parties = [party("c1", email: "a@x"), party("c2", email: "a@x"), party("s1", email: "a@x")]
  expect outcome(parties, [long_ago, entry("d1", "2026-03-01", 50, "s1")])
    == ["s1 thank_you", "c1 off: may be s1", "c2 off: may be s1"]
}

// ## Small generated worlds

type Few = Int where 0 <= it <= 3

// The nth record of a kind can be merged only into an earlier one, so there are no circles.
data Person { into: Few?, link: Few?, email: Few?, shyness: u8, is_organization: Bool }

data Payment { is_online: Bool, payer: Few, credited: Few?, via: records.Via, copied: Bool }

fn world(of_kind: [[Person; 4]; 3]) -> List<Party> {
  var parties = List<Party>()
  prefixes = ["h", "c", "s"]
  for kind, people in of_kind {
    for n, person in people {
      parties.push(Party {
        ..party(
          "{prefixes[kind]}{n}",
          of: if person.link is some(m) and kind > 0 { "{prefixes[kind - 1]}{m}" } else { "" },
          into: if person.into is some(m) and m < n { "{prefixes[kind]}{m}" } else { "" },
          email: if person.email is some(m) and kind > 0 { "{m}@x" } else { "" },
        ),
        has_declined: person.shyness % 16 == 3,
        is_organization: person.is_organization and kind > 0 and n == 3,
      })
    }
  }

  parties
}

// A slow model of who may be the same people: everyone who can be reached from `start`.
fn relatives(start: Party, parties: [Party]) -> List<Party> {
  var found: List<Party> = [start]
  for _ in parties {
    found = parties.filter(
      a => found.any(
        b => a == b
          or [a.merged_into, a.belongs_to].has(b.key)
          or [b.merged_into, b.belongs_to].has(a.key)
          or a.emails.any(email => b.emails.has(email))
      )
    )
  }

  found
}

test "however records are tangled, declines hold, givers aren't missed and gifts count once" (
  people: [[Person; 4]; 3],
  payments: [Payment?; 3],
) {
  parties = world(people)
  var entries = List<Entry>(), givers = List<records.Key>(), total: Money = 0
  for n, maybe in payments {
    payment = maybe else continue
    (kind, payers) = if payment.is_online { ("d", "s") } else { ("g", "c") }
    credited: List<records.Key> = if payment.credited is some(m) {
      [key("{payers}{m}")]
    } else {
      []
    }

    gift = entry("{kind}{n}", "2026-03-01", 10, "{payers}{payment.payer}")
    entries.push(Entry { ..gift, via: payment.via, credited })
    if payment.is_online and payment.copied {
      entries.push(Entry { ..entry("g{n}", "2026-03-04", 10), copy_of: gift.key })
    }

    total += 10
    givers += credited
    if payment.via == :direct { givers.push(key("{payers}{payment.payer}")) }
  }

  all = Books(Snapshot { parties, entries }, day("2026-11-15"))
  expect ledger.year_total(all.gifts, all.as_of) == total

  appeal = make(all, Rules {})
  for request in appeal.requests {
    family = relatives(parties[request.household.place], parties)
    expect not family.any(one => one.has_declined)
    if family.any(one => givers.has(one.key)) { expect not request.letter.assumes_absence() }
  }

  // Nobody is left off for a stranger's decline.
  for omission in appeal.omissions {
    if omission.reason is :declined(record) {
      expect parties[record].has_declined
      expect relatives(parties[omission.household], parties).has(parties[record])
    }
  }
}
