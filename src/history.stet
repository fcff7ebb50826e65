// What each household has done for the charity. A gift is in the history of everyone who's thanked
// for it, so histories must never be added up into a total.
import time
import ./books { Books }
import ./credit { Role }
import ./records { Amount, Money }

// A gift that was received, and the household's part in it.
pub data Share {
  date: time.Date,
  amount: Amount,
  role: Role,
  is_scheduled: Bool = false,  // it came from an online plan, or is marked as paying a pledge
}

pub type Total = Money where it >= 0

pub data History {
  shares: List<Share> = [],
  monthly: Total = 0,  // what it gives each month
  pledge_balance: Total = 0,
  pledge_due: Total = 0,
  is_awaited: Bool = false,  // it has a gift on its way, a paused plan or a later pledge
}

// Returns a history for each place in the directory. It's empty unless the place is a household.
pub fn of_households(all: Books, monthly_after_months: Int) -> List<History> {
  var histories = List.filled(all.donors.parties.size, History {})
  for at, gift in all.gifts {
    is_scheduled = gift.entries.any(entry => entry.plan is not none or entry.pledge is not none)
    for household, role in all.credits[at].thanked {
      edit history = histories[household]
      if gift.is_coming(all.as_of) { history.is_awaited = true }
      if gift.is_received(all.as_of) {
        history.shares.push(Share { date: gift.date, amount: gift.amount, role, is_scheduled })
      }
    }
  }

  for standing in all.standings {
    edit history = histories[all.donors.household_of(standing.pledge.pledger)]
    history.pledge_balance += standing.balance
    history.pledge_due += standing.due
    if standing.pledge.date > all.as_of and not standing.pledge.is_canceled {
      history.is_awaited = true
    }
  }

  for plan in all.plans {
    edit history = histories[all.donors.household_of(plan.supporter)]
    match plan.status {
      :active => history.monthly += plan.amount
      :paused => history.is_awaited = true
      :canceled => {}
    }
  }

  for edit history in histories {
    if history.monthly == 0 {
      history.monthly = monthly_habit(history.shares, all.as_of, monthly_after_months)
    }
  }

  histories
}

// Counts months from the year 0, so that they can be subtracted.
pub fn month_number(date: time.Date) -> Int { date.year * 12 + date.month }

// Recognizes a standing order or payroll giving, for which neither server has a plan. This month's
// gift may not have come yet, so the run of months can end with the last one.
fn monthly_habit(shares: [Share], as_of: time.Date, months: Int) -> Total {
  var totals = Map<Int, Total>()
  for share in shares {
    if share.role == :gave and not share.is_scheduled {
      totals.get_or_insert(month_number(share.date), 0) += share.amount
    }
  }

  for last in [month_number(as_of) - 1, month_number(as_of)] {
    run = List.filled_by(months, back => last - back).filter_map(month => totals.get(month))
    if run.size == months and run.min() is some(least) { return least }
  }

  0
}

pub fn History.total(self, role: Role, year: Int) -> Money {
  @shares.sum(share => if share.role == role and share.date.year == year {
    share.amount
  } else {
    0
  })
}

pub fn History.latest(self, role: Role) -> time.Date? {
  @shares.filter(share => share.role == role).map(share => share.date).max()
}

// The household's largest gift of its own, in the last year that it gave one.
pub fn History.usual_gift(self) -> Amount {
  last = @latest(:gave) else return 0
  gifts = @shares.filter(share => share.role == :gave and share.date.year == last.year)
  gifts.map(share => share.amount).max() else panic("the latest gift is among them")
}

// Such as "2025: gave 50.00; 2026: gave 60.00, raised 300.00".
pub fn History.by_year(self) -> Text {
  years = Set.of(@shares.map(share => share.date.year)).keys().sorted()
  years
    .map(year => {
      roles = Role.all.filter(role => @total(role, year) > 0)
      "{year}: {roles.map(role => "{role.name} {@total(role, year)}").join(", ")}"
    })
    .join("; ")
}
