// The charity's donor database. API.md describes what it sends.
import json { Json }
import time
import web
import ./records { Amount, Entry, Id, Kind, Party, Pledge, Via }
import ./server { Server }

pub type DonorDb { server: Server }

pub fn DonorDb.from_env() -> DonorDb {
  api = web.from_env(url: "DONOR_DB_URL", bearer: "DONOR_DB_TOKEN")
  DonorDb { server: Server("the donor database", api) }
}

// `declined_appeals` has no default, because silence must not be taken for consent.
data Household is Json {
  id: Id,
  name: Text,
  address: Text?,
  declined_appeals: Bool,
  merged_into: Id?,
}

data Contact is Json {
  id: Id,
  name: Text,
  emails: List<Text> = [],
  address: Text?,
  organization: Bool = false,
  deceased: Bool = false,
  declined_appeals: Bool,
  household_id: Id?,
  merged_into: Id?,
}

data Gift is Json {
  id: Id,
  date: time.Date,
  amount: Amount,
  refunded: Amount = 0,
  via: Via = :direct,
  payer_id: Id?,
  credited_ids: List<Id> = [],
  pledge_id: Id?,
  donation_id: Id?,
  payout: Bool = false,
} where refunded <= amount, "more was refunded than was given"

data PledgeRow is Json {
  id: Id,
  contact_id: Id,
  date: time.Date,
  amount: Amount,
  installment: Amount?,
  canceled: Bool = false,
}

pub fn DonorDb.households(self) -> List<Party> {
  @server.read_all<Household>("households", row => row.id).map(row => Party {
    key: Kind.household.key(row.id),
    name: row.name,
    address: row.address else "",
    has_declined: row.declined_appeals,
    merged_into: Kind.household.optional_key(row.merged_into),
  })
}

pub fn DonorDb.contacts(self) -> List<Party> {
  @server.read_all<Contact>("contacts", row => row.id).map(row => Party {
    key: Kind.contact.key(row.id),
    name: row.name,
    emails: row.emails,
    address: row.address else "",
    is_organization: row.organization,
    is_deceased: row.deceased,
    has_declined: row.declined_appeals,
    merged_into: Kind.contact.optional_key(row.merged_into),
    belongs_to: Kind.household.optional_key(row.household_id),
  })
}

// A payout is the giving service's lump transfer of donations that are counted one by one, so it's
// left out.
pub fn DonorDb.gifts(self) -> List<Entry> {
  var rows = @server.read_all<Gift>("gifts", row => row.id)
  rows.retain(row => not row.payout)
  rows.map(row => Entry {
    key: Kind.gift.key(row.id),
    copy_of: Kind.donation.optional_key(row.donation_id),
    date: row.date,
    amount: row.amount,
    refunded: row.refunded,
    via: row.via,
    payer: Kind.contact.optional_key(row.payer_id),
    credited: row.credited_ids.map(id => Kind.contact.key(id)),
    pledge: Kind.pledge.optional_key(row.pledge_id),
  })
}

pub fn DonorDb.pledges(self) -> List<Pledge> {
  @server.read_all<PledgeRow>("pledges", row => row.id).map(row => Pledge {
    key: Kind.pledge.key(row.id),
    pledger: Kind.contact.key(row.contact_id),
    date: row.date,
    amount: row.amount,
    installment: row.installment,
    is_canceled: row.canceled,
  })
}
