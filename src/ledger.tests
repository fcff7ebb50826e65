import ./samples { day, entry, key }

fn total(entries: [Entry]) -> Money { year_total(combine(entries), day("2026-11-15")) }

fn imported(id: Str, date: Str, amount: Amount) -> Entry {
  Entry { ..entry(id, date, amount), copy_of: key("d1") }
}

test "a donation counts once, however often it was imported" {
  copies = [imported("g1", "2026-03-01", 50), imported("g2", "2026-03-01", 50)]
  expect total(copies + [entry("d1", "2026-03-01", 50)]) == 50

  // The service may no longer have an old donation.
  expect total(copies) == 50
}

test "two gifts that only look alike both count" {
  expect total([entry("g1", "2026-03-01", 50), entry("d1", "2026-03-01", 50)]) == 100
}

test "the service decides a donation's amount, date and status" {
  booked = imported("g1", "2026-01-02", 97)
  expect total([booked, entry("d1", "2026-01-01", 100)]) == 100
  expect total([booked, entry("d1", "2025-12-31", 100)]) == 0
  expect total([
    booked,
    Entry { ..entry("d1", "2026-01-01", 100), status: each(:pending, :failed) },
  ]) == 0
}

test "a refund is taken off once, whichever server has it" {
  (in_database, online) = each((30, 0), (0, 30), (30, 30))
  expect total([
    Entry { ..imported("g1", "2026-03-01", 100), refunded: Money(in_database) },
    Entry { ..entry("d1", "2026-03-01", 100), refunded: Money(online) },
  ]) == 70
}

test "a refund never takes away from other gifts" {
  expect total([
    Entry { ..imported("g1", "2026-03-01", 200), refunded: 200 },
    entry("d1", "2026-03-01", 100),
    entry("g2", "2026-03-01", 5),
  ]) == 5
}

test "the year runs from January 1 to the day of the run" {
  expect total([
    entry("g1", "2025-12-31", 1),
    entry("g2", "2026-01-01", 20),
    entry("g3", "2026-11-15", 300),
    entry("g4", "2026-11-16", 4000),
  ]) == 320
}
