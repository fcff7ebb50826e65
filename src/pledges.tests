import ./records { BadRecords, Entry }
import ./samples { day, entry, key, pledge }

const promise = Pledge { ..pledge("p1", "c1", "2026-01-10", 1000), installment: 250 }

// Returns the balance and what's due.
fn after(entries: [Entry], made: Pledge = promise) -> Text {
  plan = Plan {
    key: key("m1"),
    supporter: key("s1"),
    amount: 50,
    status: :active,
    pledge: key("p1"),
  }

  [now] = apply([made], [plan], ledger.combine(entries), day("2026-11-15"))
    else panic("there's one pledge")
  "{now.balance} {now.due}"
}

fn payment(id: Str, amount: Amount, date: Str = "2026-05-01") -> Entry {
  Entry { ..entry(id, date, amount), pledge: key("p1") }
}

test "installments lower the balance, and other gifts don't" {
  expect after([]) == "1000.00 250.00"
  expect after([payment("g1", 250), entry("g2", "2026-05-01", 99)]) == "750.00 250.00"
  expect after([payment("g1", 250), payment("d1", 650)]) == "100.00 100.00"
  expect after([payment("g1", 1200)]) == "0.00 0.00"
}

test "with no installments, the whole balance is due" {
  expect after([payment("g1", 100)], Pledge { ..promise, installment: none }) == "900.00 900.00"
}

test "an installment on both servers is applied once" {
  booked = Entry { ..payment("g1", 250), copy_of: key("d1") }
  expect after([booked, payment("d1", 250)]) == "750.00 250.00"
  expect after([booked, entry("d1", "2026-05-01", 250)]) == "750.00 250.00"
}

test "a plan pays its pledge from the day that it was made" {
  expect after([
    Entry { ..entry("d1", "2026-01-09", 50), plan: key("m1") },
    Entry { ..entry("d2", "2026-01-10", 50), plan: key("m1") },
  ]) == "950.00 250.00"
}

test "money that failed or was refunded pays nothing" {
  expect after([
    Entry { ..payment("d1", 250), status: :failed },
    Entry { ..payment("d2", 250), refunded: 200 },
  ]) == "950.00 250.00"
}

test "money that's on its way is still owed, but isn't asked for again" {
  expect after([Entry { ..payment("d1", 900), status: :pending }]) == "1000.00 100.00"
  expect after([payment("g1", 1000, "2026-12-01")]) == "1000.00 0.00"
}

test "a canceled pledge or a later one has no balance" {
  expect after([], Pledge { ..promise, is_canceled: true }) == "0.00 0.00"
  expect after([], Pledge { ..promise, date: day("2026-11-16") }) == "0.00 0.00"
}

test "a gift can't pay two pledges" {
  booked = Entry { ..payment("g1", 250), copy_of: key("d1"), pledge: key("p2") }
  expect after([booked, payment("d1", 250)]) fails BadRecords {
    problems: ["donation:d1 is applied to both pledge:p2 and pledge:p1"],
  }
}
