import ./records { Entry, Party, Pledge, Snapshot }
import ./rules { Rules }
import ./samples { day, entry, key, organization, party, pledge }

fn questions(entries: [Entry], pledges: [Pledge] = [], others: [Party] = []) -> List<Text> {
  parties = [party("c1", email: "a@x"), party("s1", of: "c1"), party("c2"), organization("c4")]
  all = Books(Snapshot { parties: parties + others, entries, pledges }, day("2026-11-15"))
  doubts(all, appeal.make(all, Rules {}).requests).map(one => "{one.record.id}: {one.question}")
}

const online = entry("d1", "2026-03-01", 50, "s1")

test "a copy with another amount is questioned" {
  expect questions([Entry { ..entry("g1", "2026-03-02", 50, "c1"), copy_of: key("d1") }, online])
    == []
  expect questions([Entry { ..entry("g1", "2026-03-02", 48, "c1"), copy_of: key("d1") }, online])
    == ["d1: Is this one gift of 50.00? gift:g1 says 48.00, donation:d1 says 50.00."]
}

test "several gifts that name one donation are questioned" {
  expect questions([
    Entry { ..entry("g1", "2019-03-02", 50, "c1"), copy_of: key("d0") },
    Entry { ..entry("g2", "2026-03-02", 50, "c1"), copy_of: key("d0") },
  ]) == ["d0: Is this one gift of 50.00? gift:g1 says 50.00, gift:g2 says 50.00."]
}

test "a gift that looks like a donation is questioned" {
  expect questions([online, entry("g1", "2026-03-08", 50, "c1")])
    == ["g1: Is this the same gift as donation:d1? Both were counted."]
  expect questions([
    online,
    entry("g1", "2026-03-09", 50, "c1"),
    entry("g2", "2026-03-01", 51, "c1"),
    entry("g3", "2026-03-01", 50, "c2"),
  ]) == []
}

test "a recent grant that thanks nobody is questioned" {
  expect questions([
    Entry { ..entry("g1", "2025-01-01", 50, "c4"), via: :family_fund },
    Entry { ..entry("g2", "2024-12-31", 50, "c4"), via: :family_fund },
  ]) == ["g1: Who should be thanked for this family_fund gift?"]
}

test "a gift that looks like an installment is questioned" {
  promise = Pledge { ..pledge("p1", "c1", "2026-01-01", 200), installment: 50 }
  expect questions([online], [promise])
    == ["p1: Was the gift of 50.00 on 2026-03-01 an installment? It wasn't applied."]
  expect questions([Entry { ..online, pledge: key("p1") }], [promise]) == []
  expect questions([entry("g1", "2025-12-31", 50, "c1")], [promise]) == []
}

test "two listed households with one email are questioned" {
  expect questions([], others: [party("c3", email: "a@x")])
    == ["c3: Is this the same household as contact:c1? Both are listed."]
}
