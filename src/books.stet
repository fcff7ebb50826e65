// The two servers' records, checked against each other and put together as of one day.
import time
import ./credit { Credit }
import ./directory { Directory }
import ./ledger { Gift }
import ./pledges { Standing }
import ./records { Key, Plan, Snapshot }

pub type Books {
  pub readonly as_of: time.Date,
  pub readonly donors: Directory,
  pub readonly gifts: List<Gift>,
  pub readonly credits: List<Credit>,  // one for each gift, in the same order
  pub readonly standings: List<Standing>,
  pub readonly plans: List<Plan>,
} where credits.size == gifts.size

pub fn Books.new(snapshot: Snapshot, as_of: time.Date) -> Books {
  records.refuse(missing_records(snapshot))

  donors = Directory(snapshot.parties)
  gifts = ledger.combine(snapshot.entries)
  page_owners = Map.of(snapshot.pages, page => (page.key, page.owner))
  credits = gifts.map(gift => credit.of_gift(gift, donors, page_owners))
  standings = pledges.apply(snapshot.pledges, snapshot.plans, gifts, as_of)
  Books { as_of, donors, gifts, credits, standings, plans: snapshot.plans }
}

// Checks what gifts, pledges, plans and pages refer to. The directory checks the rest. An entry's
// `copy_of` may be missing, since the giving service needn't keep donations forever.
fn missing_records(snapshot: Snapshot) -> List<Text> {
  var known = Set.of(snapshot.parties.map(party => party.key))
  for pledge in snapshot.pledges { known.add(pledge.key) }
  for plan in snapshot.plans { known.add(plan.key) }
  for page in snapshot.pages { known.add(page.key) }

  var problems = List<Text>()
  for entry in snapshot.entries {
    problems += unknown(entry.key, [entry.payer, entry.page, entry.plan, entry.pledge], known)
    for person in entry.credited { problems += unknown(entry.key, [person], known) }
  }

  for pledge in snapshot.pledges { problems += unknown(pledge.key, [pledge.pledger], known) }
  for plan in snapshot.plans {
    problems += unknown(plan.key, [plan.supporter, plan.pledge], known)
  }

  for page in snapshot.pages { problems += unknown(page.key, [page.owner], known) }
  problems
}

fn unknown(referrer: Key, targets: [Key?], known: Set<Key>) -> List<Text> {
  targets.filter_map(target => {
    key = try target
    if known.has(key) { none } else { records.missing(referrer, key) }
  })
}
