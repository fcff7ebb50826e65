// Finds what a person should look at before the mailing. The program doesn't guess in these cases,
// because a wrong guess would lose a gift or credit the wrong people.
import time
import ./appeal { Request }
import ./books { Books }
import ./directory { Place }
import ./history { Share }
import ./ledger { Gift }
import ./pledges { Standing }
import ./records { Key }

pub data Doubt { record: Key, question: Text }

// Staff often enter a gift a few days after it was made.
const look_alike_days = 7

pub fn doubts(all: Books, requests: [Request]) -> List<Doubt> {
  doubtful_gifts(all)
    + look_alikes(all)
    + unmarked_installments(all, requests)
    + twins(all, requests)
}

// Older gifts seldom change a letter, and would bury the rest.
fn is_worth_review(gift: Gift, as_of: time.Date) -> Bool {
  gift.is_received(as_of) and gift.entries.any(entry => entry.date.year >= as_of.year - 1)
}

fn doubtful_gifts(all: Books) -> List<Doubt> {
  var found = List<Doubt>()
  for at, gift in all.gifts {
    if not is_worth_review(gift, all.as_of) { continue }

    // Several copies may be a double import, or separate gifts with a wrong donation_id.
    if gift.entries.count(entry => entry.copy_of is not none) > 1
        or gift.entries.any(entry => entry.amount != gift.entries[0].amount) {
      amounts = gift.entries.map(entry => "{entry.key} says {entry.amount}").join(", ")
      found.push(Doubt {
        record: gift.key,
        question: "Is this one gift of {gift.amount}? {amounts}.",
      })
    }

    credit = all.credits[at]
    if credit.via != :direct and credit.thanked.is_empty() {
      question = "Who should be thanked for this {credit.via.name} gift?"
      found.push(Doubt { record: gift.key, question })
    }
  }

  found
}

// Finds the database's gifts that may be online donations, entered by hand with no donation_id.
fn look_alikes(all: Books) -> List<Doubt> {
  // The key is a household, an amount in cents and a day's number.
  var donations = Map<(Place, Int, Int), Key>()
  for at, gift in all.gifts {
    if gift.key.kind != :donation or not is_worth_review(gift, all.as_of) { continue }
    payer = all.credits[at].payer else continue
    donations[(all.donors.homes[payer], gift.amount.units, gift.date.day_number())] = gift.key
  }

  var found = List<Doubt>()
  for at, gift in all.gifts {
    if gift.key.kind != :gift or not is_worth_review(gift, all.as_of) { continue }
    payer = all.credits[at].payer else continue
    day = gift.date.day_number()
    for near in day - look_alike_days..=day + look_alike_days {
      twin = donations.get((all.donors.homes[payer], gift.amount.units, near)) else continue
      question = "Is this the same gift as {twin}? Both were counted."
      found.push(Doubt { record: gift.key, question })
      break
    }
  }

  found
}

fn unmarked_installments(all: Books, requests: [Request]) -> List<Doubt> {
  positions = Map.of_pairs(List.filled_by(requests.size, at => (requests[at].household.place, at)))
  all.standings.filter_map(standing => {
    at = try positions.get(all.donors.household_of(standing.pledge.pledger))
    share = try requests[at].past.shares.first_where(one => could_pay(one, standing))
    question = "Was the gift of {share.amount} on {share.date} an installment? It wasn't applied."
    Doubt { record: standing.pledge.key, question }
  })
}

fn could_pay(share: Share, standing: Standing) -> Bool {
  standing.due > 0
    and share.role == :gave
    and not share.is_scheduled
    and share.date >= standing.pledge.date
    and (share.amount == standing.due or share.amount == standing.balance)
}

// Finds households on the list that may be the same people, and so get two letters.
fn twins(all: Books, requests: [Request]) -> List<Doubt> {
  var found = List<Doubt>(), first_in_circle = Map<Size, Key>()
  for request in requests {
    record = all.donors.parties[request.household.place].key
    first = first_in_circle.get_or_insert(request.circle, record)
    if first != record {
      found.push(Doubt {
        record,
        question: "Is this the same household as {first}? Both are listed.",
      })
    }
  }

  found
}
