// Applies installments to pledges.
import time
import ./ledger { Gift }
import ./records { Amount, Key, Money, Plan, Pledge }

// Where a pledge stands on the day of the run.
pub data Standing {
  pledge: Pledge,
  balance: Amount,  // what's been promised and not received
  due: Amount,      // what a reminder may ask for
}

// `coming` is for payments that are pending, or dated after the day of the run.
data Payments { received: Money = 0, coming: Money = 0 } where received >= 0 and coming >= 0

// Fails if a gift's entries name different pledges, since it could then pay off both.
pub fn apply(pledges: [Pledge], plans: [Plan], gifts: [Gift], as_of: time.Date) -> List<Standing> {
  pledge_dates = Map.of(pledges, pledge => (pledge.key, pledge.date))
  plan_pledges = Map.of(plans, plan => (plan.key, plan.pledge))

  var payments = Map<Key, Payments>(), problems = List<Text>()
  for gift in gifts {
    named = Set.of(gift.entries.filter_map(entry => entry.pledge)).keys()
    if named.size > 1 {
      problems.push("{gift.key} is applied to both {named[0]} and {named[1]}")
    }

    pledge = (named.first() else paid_by_plan(gift, plan_pledges, pledge_dates)) else continue
    edit paid = payments.get_or_insert(pledge, Payments {})
    if gift.is_received(as_of) { paid.received += gift.amount }
    if gift.is_coming(as_of) { paid.coming += gift.amount }
  }

  records.refuse(problems)
  pledges.map(pledge => standing(pledge, payments.get(pledge.key) else Payments {}, as_of))
}

// A plan may be older than the pledge that it now pays, and its earlier gifts aren't installments.
fn paid_by_plan(gift: Gift, plan_pledges: Map<Key, Key?>, dates: Map<Key, time.Date>) -> Key? {
  pledge = try plan_pledges[try gift.plan()]
  if gift.date >= dates[pledge] { pledge } else { none }
}

fn standing(pledge: Pledge, paid: Payments, as_of: time.Date) -> Standing {
  // A payment moves money out of the balance, so the two never add up to more than was promised.
  claim if pledge.is_canceled or pledge.date > as_of or paid.received >= pledge.amount {
    result.balance == 0
  } else {
    result.balance + paid.received == pledge.amount
  }

  // Nobody is asked for what they've paid, or for what's on its way.
  claim result.due <= result.balance
  claim result.due == 0 or result.due + paid.received + paid.coming <= pledge.amount

  is_open = not pledge.is_canceled and pledge.date <= as_of
  balance = if is_open { remainder(pledge.amount, paid.received) } else { 0 }
  unsent = remainder(balance, paid.coming)
  due = if pledge.installment is some(each) and 0 < each < unsent { each } else { unsent }
  Standing { pledge, balance, due }
}

fn remainder(owed: Amount, paid: Money) -> Amount {
  require paid >= 0

  if paid < owed { owed - paid } else { 0 }
}
