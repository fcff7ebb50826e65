import ./records { Entry, Plan, PlanStatus, Pledge, Snapshot }
import ./samples { day, entry, key, organization, party, pledge }

// Returns the history of h1, whose members are c1, c2 and, online, s1.
fn history(entries: [Entry], plans: [Plan] = [], pledges: [Pledge] = []) -> History {
  parties = [
    party("h1"),
    party("c1", of: "h1"),
    party("c2", of: "h1"),
    party("s1", of: "c1"),
    organization("c4"),
  ]
  of_households(Books(Snapshot { parties, entries, plans, pledges }, day("2026-02-15")), 3)[0]
}

fn plan(status: PlanStatus) -> Plan {
  Plan { key: key("m1"), supporter: key("s1"), amount: 15, status }
}

fn gifts_on(dates: [Str]) -> List<Entry> { dates.map(date => entry("g{date}", date, 20, "c1")) }

test "a history has each year's gifts, by the household's part in them" {
  found = history([
    entry("g1", "2026-01-05", 60, "c2"),
    entry("g2", "2024-03-01", 500, "c1"),
    entry("d1", "2026-02-01", 10, "s1"),
    Entry { ..entry("g3", "2026-02-02", 900, "c4"), via: :employer_match, credited: [key("c1")] },
    Entry { ..entry("g4", "2025-02-02", 5, "c1"), refunded: 5 },
  ])
  expect found.by_year() == "2024: gave 500.00; 2026: gave 70.00, matched 900.00"
  expect found.usual_gift() == 60 and found.latest(:gave) == day("2026-02-01")
}

test "an active plan is monthly giving, and a canceled one isn't, however recent" {
  payments = gifts_on(["2025-12-01", "2026-01-01", "2026-02-01"])
    .map(gift => Entry { ..gift, plan: key("m1") })
  expect history(payments, [plan(:active)]).monthly == 15
  expect history(payments, [plan(:canceled)]).monthly == 0
}

test "gifts in three months running are monthly giving, if they haven't stopped" {
  expect history(gifts_on(["2025-12-31", "2026-01-01", "2026-02-15"])).monthly == 20
  expect history(gifts_on(["2025-11-20", "2025-12-20", "2026-01-20"])).monthly == 20
  expect history(gifts_on(["2025-10-20", "2025-11-20", "2025-12-20"])).monthly == 0
  expect history(gifts_on(["2025-11-20", "2026-01-20", "2026-02-01"])).monthly == 0
  expect history(gifts_on(["2026-01-01", "2026-01-02", "2026-01-03"])).monthly == 0
}

test "an extra gift doesn't raise the monthly amount" {
  usual = gifts_on(["2025-11-20", "2025-12-20", "2026-01-20"])
  expect history(usual + [entry("g1", "2025-12-24", 500, "c1")]).monthly == 20
}

test "installments are a pledge and not monthly giving" {
  payments = gifts_on(["2025-12-01", "2026-01-01", "2026-02-01"])
    .map(gift => Entry { ..gift, pledge: key("p1") })
  found = history(payments, pledges: [pledge("p1", "c2", "2025-11-01", 100)])
  expect found.monthly == 0 and found.pledge_balance == 40
  expect found.by_year() == "2025: gave 20.00; 2026: gave 40.00"
}

test "a pending gift, a later gift or pledge, and a paused plan are awaited" {
  expect history([Entry { ..entry("d1", "2026-02-14", 5, "s1"), status: :pending }]).is_awaited
  expect history([entry("g1", "2026-02-16", 5, "c1")]) == History { is_awaited: true }
  expect history([], pledges: [pledge("p1", "c1", "2026-02-16", 9)]) == History { is_awaited: true }
  expect history([], [plan(:paused)]) == History { is_awaited: true }
  expect history([Entry { ..entry("d1", "2026-02-14", 5, "s1"), status: :failed }]) == History {}
}
