// The team's rules, which choose a household's letter and the amount that it suggests.
import json { Json }
import time
import ./history { History, month_number }
import ./records { Amount, Money }

// A year is the least, so that no rule can tell someone who gave this year that they're missed.
type LapseMonths = Int where 12 <= it <= 1200
type HabitMonths = Int where 2 <= it <= 120
type Percent = Int where 0 <= it <= 10_000
type PositiveAmount = Amount where it > 0

pub data Rules {
  lapsed_after_months: LapseMonths = 18,
  monthly_after_months: HabitMonths = 3,
  major_from: PositiveAmount = 1000,
  minimum_ask: PositiveAmount = 25,
  maximum_ask: PositiveAmount = 25_000,
  round_up_to: PositiveAmount = 5,
  ask_percent: AskPercent = AskPercent {},
} where minimum_ask <= maximum_ask, "minimum_ask is above maximum_ask"

pub data AskPercent {
  monthly: Percent = 200,
  major: Percent = 110,
  thank_you: Percent = 100,
  fundraiser: Percent = 100,
  renewal: Percent = 110,
  we_miss_you: Percent = 75,
}

pub Rules is Json

pub type Letter =
  | monthly
  | pledge_reminder
  | major
  | thank_you
  | fundraiser
  | renewal
  | we_miss_you
  | first_gift

// Whether the letter supposes that its reader doesn't support the charity now.
pub fn Letter.assumes_absence(self) -> Bool { self is :we_miss_you | :first_gift }

pub fn Rules.letter(self, past: History, as_of: time.Date) -> Letter {
  // Nobody is treated as absent if they give monthly, have a pledge open, or had any part in a gift
  // since this month of last year.
  claim if past.monthly > 0 or past.pledge_balance > 0 { result is not :we_miss_you | :first_gift }
  claim every share in past.shares {
    if share.date.year >= as_of.year
        or (share.date.year == as_of.year - 1 and share.date.month >= as_of.month) {
      result is not :we_miss_you | :first_gift
    }
  }

  claim (result == :pledge_reminder) == (past.monthly == 0 and past.pledge_due > 0)

  if past.monthly > 0 { return :monthly }
  if past.pledge_due > 0 { return :pledge_reminder }

  gave = past.latest(:gave)
  if gave is some(date) and @is_recent(date, as_of) {
    if past.usual_gift() >= @major_from { return :major }
    if date.year == as_of.year { return :thank_you }
  }

  if past.latest(:raised) is some(raised) and @is_recent(raised, as_of) {
    if raised >= (gave else raised) { return :fundraiser }
  }

  if past.pledge_balance > 0 or past.shares.any(share => @is_recent(share.date, as_of)) {
    return :renewal
  }

  if past.shares.is_empty() { :first_gift } else { :we_miss_you }
}

// A gift stays recent until that many whole calendar months have gone by.
fn Rules.is_recent(self, date: time.Date, as_of: time.Date) -> Bool {
  month_number(as_of) - month_number(date) <= @lapsed_after_months
}

pub fn Rules.ask(self, letter: Letter, past: History) -> Money {
  claim if letter == :pledge_reminder {
    result == past.pledge_due
  } else {
    @minimum_ask <= result <= @maximum_ask
  }

  percent = match letter {
    :pledge_reminder => return past.pledge_due
    :first_gift => return @minimum_ask
    :monthly => @ask_percent.monthly
    :major => @ask_percent.major
    :thank_you => @ask_percent.thank_you
    :fundraiser => @ask_percent.fundraiser
    :renewal => @ask_percent.renewal
    :we_miss_you => @ask_percent.we_miss_you
  }

  basis: Money = if letter == :monthly { past.monthly } else { past.usual_gift() }
  cents = (basis.units * percent).ceil_div(100).round_up(@round_up_to.units)
  Money.units(cents).clamp(@minimum_ask, @maximum_ask)
}
