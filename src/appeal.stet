// Decides who is on the appeal list, and what each of them is asked.
import time
import ./books { Books }
import ./circles { Circles }
import ./directory { Place }
import ./history { History }
import ./households { Household, Obstacle }
import ./records { Money }
import ./rules { Letter, Rules }

pub data Request {
  household: Household,
  circle: Size,  // the same for households that may be the same people
  past: History,
  letter: Letter,
  ask: Money,
}

// The last two hold back a letter that might wrongly treat its reader as absent.
pub type Reason =
  | declined(on: Place)
  | nobody_to_ask(Obstacle)
  | gift_awaited
  | may_be_supporter(other: Place)

pub data Omission { household: Place, reason: Reason }

// Each household is in one of the two lists.
pub data Appeal { requests: List<Request> = [], omissions: List<Omission> = [] }

pub fn make(all: Books, team: Rules) -> Appeal {
  // No record that declined, even one that was merged away, belongs to a household on the list.
  claim every request in result.requests {
    every place, party in all.donors.parties {
      if party.has_declined { all.donors.homes[place] != request.household.place }
    }
  }

  // Nor does a decline reach that household by any longer way.
  claim every request in result.requests {
    not circles.find(all.donors, all.gifts).is_closed(request.household.place)
  }

  histories = history.of_households(all, team.monthly_after_months)
  reach = circles.find(all.donors, all.gifts)
  choose(households.list(all.donors), histories, reach, team, all.as_of)
}

fn choose(
  candidates: [Household],
  histories: [History],
  reach: Circles,
  team: Rules,
  as_of: time.Date,
) -> Appeal {
  claim every request in result.requests {
    request.household.place < reach.declined_by.size
      and not reach.is_closed(request.household.place)
  }

  claim result.requests.size + result.omissions.size == candidates.size

  var supporter_in_circle = Map<Size, Place>()
  for household in candidates {
    past = histories[household.place]
    if past.is_awaited or not team.letter(past, as_of).assumes_absence() {
      supporter_in_circle[reach.labels[household.place]] = household.place
    }
  }

  var appeal = Appeal {}
  for household in candidates {
    place = household.place
    past = histories[place]
    letter = team.letter(past, as_of)
    circle = reach.labels[place]
    reason: Reason? = if reach.declined_by[place] is some(record) {
      :declined(record)
    } else if household.obstacle is some(obstacle) {
      :nobody_to_ask(obstacle)
    } else {
      reason_to_hold(letter, past, supporter_in_circle.get(circle))
    }

    match reason {
      some(why) => appeal.omissions.push(Omission { household: place, reason: why })
      none => appeal.requests.push(Request {
        household,
        circle,
        past,
        letter,
        ask: team.ask(letter, past),
      })
    }
  }

  appeal
}

// `supporter` is a household that supports the charity now, and may be the same people.
fn reason_to_hold(letter: Letter, past: History, supporter: Place?) -> Reason? {
  if not letter.assumes_absence() { return none }
  if past.is_awaited { return :gift_awaited }
  :may_be_supporter(try supporter)
}
