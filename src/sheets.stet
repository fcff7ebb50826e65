// Writes the results as CSV for a spreadsheet. Donors type their own names, so no cell may run as a
// formula.
import csv
import time
import ./books { Books }
import ./directory { Directory, Place }
import ./ledger { Gift }

fn start_sheet(columns: [(Str, csv.ColumnFormat)]) -> csv.Writer {
  var sheet = csv.Writer.for_people(',', columns.map(((_, format)) => format))
  sheet.write_row(columns.map(((heading, _)) => Text(heading)))
  sheet
}

// Excel needs the byte-order mark to read the file as UTF-8.
fn finish(take sheet: csv.Writer) -> Text { "\u{feff}{sheet.take_text()}" }

fn label(donors: Directory, place: Place) -> Text {
  party = donors.parties[place]
  "{party.name} ({party.key})"
}

// Has a row for each gift that's dated in the year. Its `counted` column adds up to the total.
pub fn gifts(all: Books) -> Text {
  as_of = all.as_of
  var sheet = start_sheet([
    ("date", :general),
    ("counted", :general),
    ("status", :words),
    ("via", :words),
    ("paid_by", :words),
    ("thank", :words),
    ("records", :words),
  ])
  var rows =
    List.filled_by(all.gifts.size, at => at).filter(at => all.gifts[at].date.year == as_of.year)
  rows.sort_by(at => all.gifts[at].date)
  for at in rows {
    gift = all.gifts[at]
    credit = all.credits[at]
    sheet.write_row([
      "{gift.date}",
      "{gift.counted(as_of)}",
      status(gift, as_of),
      credit.via.name,
      if credit.payer is some(payer) { label(all.donors, payer) } else { "" },
      credit.thanked.map((home, role) => "{label(all.donors, home)} {role.name}").join("; "),
      gift.entries.map(entry => "{entry.key}").join(" "),
    ])
  }

  finish(sheet)
}

fn status(gift: Gift, as_of: time.Date) -> Str {
  match gift.status {
    :pending | :failed => gift.status.name
    :settled if gift.date > as_of => "later"
    :settled if gift.amount == 0 and gift.entries.any(entry => entry.refunded > 0) => "refunded"
    :settled => "received"
  }
}
