// Separates who paid a gift from who deserves thanks for it.
import ./directory { Directory, Place }
import ./ledger { Gift }
import ./records { Key, Via }

// Why a household is thanked, with the strongest reason first. Only :gave is its own money.
pub type Role = gave | matched | raised

pub data Credit {
  via: Via,
  payer: Place?,              // none if the gift is anonymous
  thanked: Map<Place, Role>,  // a household is thanked once, however many members took part
}

// The role of someone who's credited with a gift that another paid.
table role_behind(via: Via) -> Role {
  :payroll or :family_fund => :gave
  :employer_match          => :matched
  :direct                  => :raised
}

// Takes the facts from all of the gift's entries, since each server may know people that the other
// doesn't. `page_owners` gives the supporter behind each fundraising page.
pub fn of_gift(gift: Gift, donors: Directory, page_owners: Map<Key, Key>) -> Credit {
  via = gift.entries.first_where(entry => entry.via != :direct)?.via else :direct
  var credit = Credit { via, payer: none, thanked: Map() }
  for entry in gift.entries {
    if entry.payer is some(payer) { credit.add_payer(payer, donors) }
    for person in entry.credited { credit.thank(donors.household_of(person), role_behind(via)) }
    if entry.page is some(page) {
      credit.thank(donors.household_of(page_owners[page]), :raised)
    }
  }

  credit
}

fn Credit.add_payer(edit self, payer: Key, donors: Directory) {
  place = donors.survivors[donors.place_of(payer)]
  if @payer is none or donors.parties[place].is_organization { @payer = place }

  // An employer or a fund only passes the money on. But a person who's entered as the payer of
  // such a gift is the one behind it.
  household = donors.homes[place]
  if @via == :direct {
    @thank(household, :gave)
  } else if not donors.parties[household].is_organization {
    @thank(household, role_behind(@via))
  }
}

fn Credit.thank(edit self, household: Place, role: Role) {
  edit held = @thanked.get_or_insert(household, role)
  if Int(role) < Int(held) { held = role }
}
