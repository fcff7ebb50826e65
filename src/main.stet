// who-gave --out FOLDER [--rules FILE] [--as-of DATE]
//
// Reads a charity's donor database and its online giving service, and writes a year-end appeal
// list. It changes nothing on either server.
import cli
import io
import printf
import settings
import system
import time
import zone
import ./appeal { Appeal }
import ./books { Books }
import ./donor_db { DonorDb }
import ./giving { Giving }
import ./ledger
import ./records { Snapshot }
import ./review { Doubt }
import ./rules { Letter, Rules }
import ./sheets

// Writes a year-end appeal list. Set DONOR_DB_URL, DONOR_DB_TOKEN, GIVING_URL and GIVING_TOKEN.
data Options {
  out: cli.File,      // write the sheets in this folder
  rules: cli.File?,   // read the team's rules from this JSON file
  as_of: time.Date?,  // count gifts up to this day, which is today if you leave it out
}

Options is cli.Cli {
  out as "--out FOLDER", rules as "--rules FILE", as_of as "--as-of DATE"
}

// Why a run stopped, in words for the user.
data Failure { cause: Cause, messages: List<Text> }

table Cause   | exit_code: u8 {
  bad_records | 1
  bad_setting | 2
  unreadable  | 3
  unwritable  | 4
}

// Each list is read before those that it refers to, so a record that's added during the run can't
// leave a reference dangling.
fn read_snapshot(database: DonorDb, online: Giving) -> Snapshot {
  gifts = database.gifts()
  donations = online.donations()
  plans = online.plans()
  pages = online.pages()
  pledges = database.pledges()
  supporters = online.supporters()
  contacts = database.contacts()
  households = database.households()
  Snapshot {
    parties: households + contacts + supporters,
    entries: gifts + donations,
    pledges,
    plans,
    pages,
  }
}

// Each file is replaced whole. The lock keeps two runs from leaving a mix of their files.
fn save_sheets(folder: Path, all: Books, list: Appeal, doubts: [Doubt]) {
  io.make_folders(folder)
  _lock = io.lock("{folder}/")
  io.save("{folder}/appeals.csv", sheets.appeals(list.requests, all))
  io.save("{folder}/left-off.csv", sheets.left_off(list.omissions, all.donors))
  io.save("{folder}/gifts.csv", sheets.gifts(all))
  io.save("{folder}/review.csv", sheets.questions(doubts))
}

fn print_summary(all: Books, list: Appeal, doubts: [Doubt]) {
  total = ledger.year_total(all.gifts, all.as_of)
  owed = all.standings.sum(standing => standing.balance)
  Console.print("Received in {all.as_of.year}, up to {all.as_of}: {total.text().with_commas()}")
  Console.print("Pledged and not yet received: {owed.text().with_commas()}")
  Console.print("Households on the list: {list.requests.size.with_commas()}")
  for letter in Letter.all {
    count = list.requests.count(request => request.letter == letter)
    if count > 0 { Console.print("  {letter.name}: {count.with_commas()}") }
  }

  Console.print("Left off: {list.omissions.size.with_commas()}")
  Console.print("Questions to review: {doubts.size.with_commas()}")
}

fn today() -> time.Date { zone.local(system.time_zone()).to_local(Clock.now()).date }

fn read_rules(file: cli.File?) -> Rules {
  if file is some(named) { settings.json_file<Rules>(named.path()) } else { Rules {} }
}

fn run(options: Options) {
  (as_of, team, database, online) = (
    options.as_of else today(),
    read_rules(options.rules),
    DonorDb.from_env(),
    Giving.from_env(),
  ) catch e {
    fail Failure { cause: :bad_setting, messages: ["{e}"] }
  }

  snapshot = read_snapshot(database, online) catch e {
    fail Failure { cause: :unreadable, messages: [e.message] }
  }

  all = Books(snapshot, as_of) catch e {
    fail Failure { cause: :bad_records, messages: e.problems }
  }

  list = appeal.make(all, team)
  doubts = review.doubts(all, list.requests)
  save_sheets(options.out.path(), all, list, doubts) catch e {
    fail Failure { cause: :unwritable, messages: ["{e}"] }
  }

  print_summary(all, list, doubts)
}

fn main() -> u8 {
  options = cli.read<Options>("who-gave") catch e { return cli.report(e) }
  run(options) catch failure {
    for message in failure.messages {
      io.print_error("who-gave: {printf.replace_control_chars(message)}")
    }

    return failure.cause.exit_code
  }

  0
}
