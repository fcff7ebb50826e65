// What the two servers know, in one vocabulary, so that the rest of the program needn't care which
// of them a fact came from.
import json { Json }
import time

pub type Money = Decimal(2)

// The upper limit is far above any real gift, and keeps sums from overflowing.
pub type Amount = Money where 0 <= it <= 10_000_000_000

// Households, contacts, gifts and pledges are in the donor database. The rest are in the giving
// service.
pub type Kind = household | contact | gift | pledge | supporter | donation | plan | page

// A blank id isn't taken for a real one, or all the gifts with a blank donation_id would be one
// gift.
pub type Id = Text where not it.is_blank(), "can't be blank"

// An id is only unique among the records of its kind.
pub data Key { kind: Kind, id: Text }

pub Key is Shown {
  fn text(self) -> Text { "{@kind.name}:{@id}" }
}

pub fn Kind.key(self, id: Str) -> Key { Key { kind: self, id } }

pub fn Kind.optional_key(self, id: Text?) -> Key? { @key(try id) }

// A household, a contact or a supporter.
pub data Party {
  key: Key,
  name: Text,
  emails: List<Text> = [],
  address: Text = "",
  is_organization: Bool = false,
  is_deceased: Bool = false,
  has_declined: Bool = false,
  merged_into: Key? = none,
  belongs_to: Key? = none,  // a contact's household, or a supporter's contact
}

// How the money reached the charity.
pub type Via = direct | payroll | family_fund | employer_match
pub Via is Json

pub type Status = settled | pending | failed
pub Status is Json

// One server's record of a gift. A gift may have several.
pub data Entry {
  key: Key,
  copy_of: Key? = none,  // the online donation that this was imported from
  date: time.Date,
  amount: Amount,
  refunded: Amount = 0,
  status: Status = :settled,
  via: Via = :direct,
  payer: Key? = none,
  credited: List<Key> = [],
  page: Key? = none,
  plan: Key? = none,
  pledge: Key? = none,
}

// A promise to give. It isn't money until a gift pays it.
pub data Pledge {
  key: Key,
  pledger: Key,
  date: time.Date,
  amount: Amount,
  installment: Amount? = none,
  is_canceled: Bool = false,
}

pub type PlanStatus = active | paused | canceled
pub PlanStatus is Json

// A standing instruction to the giving service to take an amount each month.
pub data Plan { key: Key, supporter: Key, amount: Amount, status: PlanStatus, pledge: Key? = none }

// A page on which a supporter raises money from friends.
pub data Page { key: Key, owner: Key }

// Everything that was read from the two servers.
pub data Snapshot {
  parties: List<Party> = [],
  entries: List<Entry> = [],
  pledges: List<Pledge> = [],
  plans: List<Plan> = [],
  pages: List<Page> = [],
}

// The records contradict each other, in ways that someone has to mend on the servers.
pub data BadRecords { problems: List<Text> }

pub fn missing(referrer: Key, target: Key) -> Text {
  "{referrer} refers to {target}, which is missing"
}

// Problems are gathered first, so that they can all be mended before the next run.
pub fn refuse(problems: [Text]) {
  if not problems.is_empty() { fail BadRecords { problems } }
}
