// who-gave --out FOLDER [--as-of DATE]
//
// Reads a charity's donor database and its online giving service, and says what was given this
// year.
import cli
import io
import printf
import system
import time
import zone
import ./books { Books }
import ./donor_db { DonorDb }
import ./giving { Giving }
import ./ledger
import ./records { Snapshot }
import ./sheets

// Reads the donor database and the giving service.
data Options {
  out: cli.File,      // write the sheets in this folder
  as_of: time.Date?,  // count gifts up to this day, which is today if you leave it out
}

Options is cli.Cli { out as "--out FOLDER", as_of as "--as-of DATE" }

// Why a run stopped, in words for the user.
data Failure { cause: Cause, messages: List<Text> }

table Cause   | exit_code: u8 {
  bad_records | 1
  bad_setting | 2
  unreadable  | 3
  unwritable  | 4
}

// Each list is read before those that it refers to, so a record that's added during the run can't
// leave a reference dangling.
fn read_snapshot(database: DonorDb, online: Giving) -> Snapshot {
  gifts = database.gifts()
  donations = online.donations()
  plans = online.plans()
  pages = online.pages()
  pledges = database.pledges()
  supporters = online.supporters()
  contacts = database.contacts()
  households = database.households()
  Snapshot {
    parties: households + contacts + supporters,
    entries: gifts + donations,
    pledges,
    plans,
    pages,
  }
}

// Each file is replaced whole. The lock keeps two runs from leaving a mix of their files.
fn save_sheets(folder: Path, all: Books) {
  io.make_folders(folder)
  _lock = io.lock("{folder}/")
  io.save("{folder}/gifts.csv", sheets.gifts(all))
}

fn today() -> time.Date { zone.local(system.time_zone()).to_local(Clock.now()).date }

fn run(options: Options) {
  as_of = (options.as_of else today()) catch e {
    fail Failure { cause: :bad_setting, messages: ["{e}"] }
  }

  (database, online) = (DonorDb.from_env(), Giving.from_env()) catch e {
    fail Failure { cause: :bad_setting, messages: ["{e}"] }
  }

  snapshot = read_snapshot(database, online) catch e {
    fail Failure { cause: :unreadable, messages: [e.message] }
  }

  all = Books(snapshot, as_of) catch e {
    fail Failure { cause: :bad_records, messages: e.problems }
  }

  save_sheets(options.out.path(), all) catch e {
    fail Failure { cause: :unwritable, messages: ["{e}"] }
  }

  households = Set.of(all.donors.homes).size
  total = ledger.year_total(all.gifts, as_of)
  Console.print("Received in {as_of.year}, up to {as_of}: {total.text().with_commas()}")
  owed = all.standings.sum(standing => standing.balance)
  Console.print("Pledged and not yet received: {owed.text().with_commas()}")
  Console.print("Households: {households}")
}

fn main() -> u8 {
  options = cli.read<Options>("who-gave") catch e { return cli.report(e) }
  run(options) catch failure {
    for message in failure.messages {
      io.print_error("who-gave: {printf.replace_control_chars(message)}")
    }

    return failure.cause.exit_code
  }

  0
}
