// Turns the two servers' entries into gifts, and adds them up. Nothing here knows who is thanked
// for a gift or what was pledged, so neither can change a total.
import time
import ./records { Amount, Entry, Key, Money, Status }

pub type Gift {
  pub readonly key: Key,
  pub readonly date: time.Date,
  pub readonly amount: Amount,  // after refunds
  pub readonly status: Status,
  pub readonly entries: List<Entry>,
}

// An imported entry is the same gift as the donation that it was copied from.
fn identity(entry: Entry) -> Key { entry.copy_of else entry.key }

pub fn combine(entries: [Entry]) -> List<Gift> {
  // No entry is lost, and no gift is there twice.
  claim every entry in entries {
    any gift in result { gift.key == (entry.copy_of else entry.key) }
  }

  claim every i in 0..result.size {
    every j in 0..i { result[i].key != result[j].key }
  }

  // A gift is never worth more than one of its own entries says.
  claim every gift in result {
    any entry in entries { identity(entry) == gift.key and gift.amount <= entry.amount }
  }

  entries.group_by(entry => identity(entry)).map((key, copies) => Gift(key, copies))
}

// The giving service handled the money, so its entry outranks the database's copies. A refund may
// be recorded on either side or on both, and is taken off once.
fn Gift.new(key: Key, entries: [Entry]) -> Gift {
  require entries.size > 0
  claim result.key == key
  claim any entry in entries { result.amount <= entry.amount }
  claim if entries.all(entry => entry.amount == entries[0].amount and entry.refunded == 0) {
    result.amount == entries[0].amount
  }

  lead = entries[entries.find_where(entry => entry.key == key) else 0]
  refunded = entries.map(entry => entry.refunded).max() else panic("there's an entry")
  amount = if refunded < lead.amount { lead.amount - refunded } else { 0 }
  Gift { key, date: lead.date, amount, status: lead.status, entries }
}

// Whether the charity had this money by the end of the day.
pub fn Gift.is_received(self, as_of: time.Date) -> Bool {
  @status == :settled and @amount > 0 and @date <= as_of
}

// Whether the donor has sent this money, and the charity doesn't have it yet.
pub fn Gift.is_coming(self, as_of: time.Date) -> Bool {
  @status != :failed and @amount > 0 and not @is_received(as_of)
}

pub fn Gift.plan(self) -> Key? { @entries.first_where(entry => entry.plan is not none)?.plan }

// What this gift adds to the total for the year of `as_of`, up to that day.
pub fn Gift.counted(self, as_of: time.Date) -> Amount {
  if @is_received(as_of) and @date.year == as_of.year { @amount } else { 0 }
}

pub fn year_total(gifts: [Gift], as_of: time.Date) -> Money {
  gifts.sum(gift => gift.counted(as_of))
}
