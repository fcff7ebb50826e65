// Short ways to write records in tests.
import time
import ./records { Amount, Entry, Key, Kind, Party, Pledge }

// The first letter of an id says what kind of record it is.
table kind_of(letter: u8) -> Kind {
  'h'  => :household
  'c'  => :contact
  's'  => :supporter
  'g'  => :gift
  'd'  => :donation
  'p'  => :pledge
  'm'  => :plan
  else => :page
}

pub fn key(id: Str) -> Key { kind_of(id[0]).key(id) }

pub fn optional_key(id: Str) -> Key? {
  if id == "" { none } else { key(id) }
}

pub fn party(id: Str, of: Str = "", into: Str = "", email: Str = "") -> Party {
  Party {
    key: key(id),
    name: id,
    emails: if email == "" { [] } else { [email] },
    belongs_to: optional_key(of),
    merged_into: optional_key(into),
  }
}

pub fn organization(id: Str, email: Str = "") -> Party {
  Party { ..party(id, email: email), is_organization: true }
}

pub fn day(text: Str) -> time.Date { time.Date.read(text) else panic("that isn't a date") }

pub fn entry(id: Str, date: Str, amount: Amount, payer: Str = "") -> Entry {
  Entry { key: key(id), date: day(date), amount, payer: optional_key(payer) }
}

pub fn pledge(id: Str, pledger: Str, date: Str, amount: Amount) -> Pledge {
  Pledge { key: key(id), pledger: key(pledger), date: day(date), amount }
}

pub fn declined(take one: Party) -> Party { Party { ..one, has_declined: true } }
