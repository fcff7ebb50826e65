// Writes the results as CSV for a spreadsheet. Donors type their own names, so no cell may run as a
// formula.
import csv
import time
import ./appeal { Omission, Reason, Request }
import ./books { Books }
import ./directory { Directory, Place }
import ./ledger { Gift }
import ./review { Doubt }

fn start_sheet(columns: [(Str, csv.ColumnFormat)]) -> csv.Writer {
  var sheet = csv.Writer.for_people(',', columns.map(((_, format)) => format))
  sheet.write_row(columns.map(((heading, _)) => Text(heading)))
  sheet
}

// Excel needs the byte-order mark to read the file as UTF-8.
fn finish(take sheet: csv.Writer) -> Text { "\u{feff}{sheet.take_text()}" }

fn label(donors: Directory, place: Place) -> Text {
  party = donors.parties[place]
  "{party.name} ({party.key})"
}

pub fn appeals(requests: [Request], all: Books) -> Text {
  var sheet = start_sheet([
    ("household", :words),
    ("name", :words),
    ("address", :words),
    ("email", :words),
    ("letter", :words),
    ("suggested", :general),
    ("gave_this_year", :general),
    ("matched_this_year", :general),
    ("raised_this_year", :general),
    ("last_gave", :general),
    ("monthly", :general),
    ("pledge_balance", :general),
    ("history", :words),
  ])
  year = all.as_of.year
  for request in requests {
    head = all.donors.parties[request.household.place]
    past = request.past
    sheet.write_row([
      "{head.key}",
      head.name,
      request.household.address,
      request.household.email,
      request.letter.name,
      "{request.ask}",
      "{past.total(:gave, year)}",
      "{past.total(:matched, year)}",
      "{past.total(:raised, year)}",
      if past.latest(:gave) is some(date) { "{date}" } else { "" },
      "{past.monthly}",
      "{past.pledge_balance}",
      past.by_year(),
    ])
  }

  finish(sheet)
}

// Has no addresses, so that it can't be mailed by mistake.
pub fn left_off(omissions: [Omission], donors: Directory) -> Text {
  var sheet = start_sheet([("household", :words), ("name", :words), ("reason", :words)])
  for omission in omissions {
    head = donors.parties[omission.household]
    sheet.write_row(["{head.key}", head.name, explain(omission.reason, donors)])
  }

  finish(sheet)
}

fn explain(reason: Reason, donors: Directory) -> Text {
  match reason {
    :declined(record) => "declined: {label(donors, record)}"
    :nobody_to_ask(:no_members) => "no members"
    :nobody_to_ask(:deceased) => "deceased"
    :nobody_to_ask(:organization) => "organization"
    :gift_awaited => "held: has a gift on its way, a paused plan or a later pledge"
    :may_be_supporter(other) => "held: may be the same people as {label(donors, other)}"
  }
}

// Has a row for each gift that's dated in the year. Its `counted` column adds up to the total.
pub fn gifts(all: Books) -> Text {
  as_of = all.as_of
  var sheet = start_sheet([
    ("date", :general),
    ("counted", :general),
    ("status", :words),
    ("via", :words),
    ("paid_by", :words),
    ("thank", :words),
    ("records", :words),
  ])
  var rows =
    List.filled_by(all.gifts.size, at => at).filter(at => all.gifts[at].date.year == as_of.year)
  rows.sort_by(at => all.gifts[at].date)
  for at in rows {
    gift = all.gifts[at]
    credit = all.credits[at]
    sheet.write_row([
      "{gift.date}",
      "{gift.counted(as_of)}",
      status(gift, as_of),
      credit.via.name,
      if credit.payer is some(payer) { label(all.donors, payer) } else { "" },
      credit.thanked.map((home, role) => "{label(all.donors, home)} {role.name}").join("; "),
      gift.entries.map(entry => "{entry.key}").join(" "),
    ])
  }

  finish(sheet)
}

fn status(gift: Gift, as_of: time.Date) -> Str {
  match gift.status {
    :pending | :failed => gift.status.name
    :settled if gift.date > as_of => "later"
    :settled if gift.amount == 0 and gift.entries.any(entry => entry.refunded > 0) => "refunded"
    :settled => "received"
  }
}

pub fn questions(doubts: [Doubt]) -> Text {
  var sheet = start_sheet([("record", :words), ("question", :words)])
  for doubt in doubts { sheet.write_row(["{doubt.record}", doubt.question]) }
  finish(sheet)
}
