// The online giving service. API.md describes what it sends.
import json { Json }
import time
import web
import ./records { Amount, Entry, Id, Kind, Page, Party, Plan, PlanStatus, Status, Via }
import ./server { Server }

pub type Giving { server: Server }

pub fn Giving.from_env() -> Giving {
  api = web.from_env(url: "GIVING_URL", bearer: "GIVING_TOKEN")
  Giving { server: Server("the giving service", api) }
}

// `declined_appeals` has no default, because silence must not be taken for consent.
data Supporter is Json {
  id: Id,
  name: Text,
  email: Text?,
  address: Text?,
  organization: Bool = false,
  declined_appeals: Bool,
  contact_id: Id?,
  merged_into: Id?,
}

data Donation is Json {
  id: Id,
  date: time.Date,
  amount: Amount,
  refunded: Amount = 0,
  status: Status,
  via: Via = :direct,
  payer_id: Id?,
  credited_ids: List<Id> = [],
  page_id: Id?,
  plan_id: Id?,
  pledge_id: Id?,
} where refunded <= amount, "more was refunded than was given"

data PlanRow is Json {
  id: Id,
  supporter_id: Id,
  amount: Amount,
  status: PlanStatus,
  pledge_id: Id?,
}

data PageRow is Json { id: Id, owner_id: Id }

pub fn Giving.supporters(self) -> List<Party> {
  @server.read_all<Supporter>("supporters", row => row.id).map(row => Party {
    key: Kind.supporter.key(row.id),
    name: row.name,
    emails: if row.email is some(email) { [email] } else { [] },
    address: row.address else "",
    is_organization: row.organization,
    has_declined: row.declined_appeals,
    merged_into: Kind.supporter.optional_key(row.merged_into),
    belongs_to: Kind.contact.optional_key(row.contact_id),
  })
}

pub fn Giving.donations(self) -> List<Entry> {
  @server.read_all<Donation>("donations", row => row.id).map(row => Entry {
    key: Kind.donation.key(row.id),
    date: row.date,
    amount: row.amount,
    refunded: row.refunded,
    status: row.status,
    via: row.via,
    payer: Kind.supporter.optional_key(row.payer_id),
    credited: row.credited_ids.map(id => Kind.supporter.key(id)),
    page: Kind.page.optional_key(row.page_id),
    plan: Kind.plan.optional_key(row.plan_id),
    pledge: Kind.pledge.optional_key(row.pledge_id),
  })
}

pub fn Giving.plans(self) -> List<Plan> {
  @server.read_all<PlanRow>("plans", row => row.id).map(row => Plan {
    key: Kind.plan.key(row.id),
    supporter: Kind.supporter.key(row.supporter_id),
    amount: row.amount,
    status: row.status,
    pledge: Kind.pledge.optional_key(row.pledge_id),
  })
}

pub fn Giving.pages(self) -> List<Page> {
  @server.read_all<PageRow>("pages", row => row.id)
    .map(row => Page { key: Kind.page.key(row.id), owner: Kind.supporter.key(row.owner_id) })
}
