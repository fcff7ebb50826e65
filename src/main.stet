// who-gave
//
// Reads a charity's donor database and its online giving service, and says how much they hold.
import cli
import io
import printf
import ./directory { Directory }
import ./donor_db { DonorDb }
import ./giving { Giving }
import ./records { Snapshot }

// Reads the donor database and the giving service.
data Options is cli.Cli {}

// Why a run stopped, in words for the user.
data Failure { cause: Cause, messages: List<Text> }

table Cause   | exit_code: u8 {
  bad_records | 1
  bad_setting | 2
  unreadable  | 3
}

// Each list is read before those that it refers to, so a record that's added during the run can't
// leave a reference dangling.
fn read_snapshot(database: DonorDb, online: Giving) -> Snapshot {
  gifts = database.gifts()
  donations = online.donations()
  plans = online.plans()
  pages = online.pages()
  pledges = database.pledges()
  supporters = online.supporters()
  contacts = database.contacts()
  households = database.households()
  Snapshot {
    parties: households + contacts + supporters,
    entries: gifts + donations,
    pledges,
    plans,
    pages,
  }
}

fn run(_options: Options) {
  (database, online) = (DonorDb.from_env(), Giving.from_env()) catch e {
    fail Failure { cause: :bad_setting, messages: ["{e}"] }
  }

  snapshot = read_snapshot(database, online) catch e {
    fail Failure { cause: :unreadable, messages: [e.message] }
  }

  donors = Directory(snapshot.parties) catch e {
    fail Failure { cause: :bad_records, messages: e.problems }
  }

  households = Set.of(donors.homes).size
  Console.print("Read {households} households and {snapshot.entries.size} gift records.")
}

fn main() -> u8 {
  options = cli.read<Options>("who-gave") catch e { return cli.report(e) }
  run(options) catch failure {
    for message in failure.messages {
      io.print_error("who-gave: {printf.replace_control_chars(message)}")
    }

    return failure.cause.exit_code
  }

  0
}
