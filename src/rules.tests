import ./credit { Role }
import ./history { Share }
import ./samples { day }

fn request(past: History, team: Rules = Rules {}) -> Text {
  letter = team.letter(past, day("2026-11-15"))
  "{letter.name} {team.ask(letter, past)}"
}

fn share(date: Str, amount: Amount, role: Role = :gave) -> Share {
  Share { date: day(date), amount, role }
}

fn after(shares: [Share]) -> Text { request(History { shares }) }

test "the letter follows the household's latest gift" {
  expect after([share("2026-01-01", 100)]) == "thank_you 100.00"
  expect after([share("2025-12-31", 100)]) == "renewal 110.00"
  expect after([share("2025-05-01", 100)]) == "renewal 110.00"
  expect after([share("2025-04-30", 100)]) == "we_miss_you 75.00"
  expect after([]) == "first_gift 25.00"
}

test "a large recent gift gets the major letter" {
  expect after([share("2025-12-01", 1000)]) == "major 1100.00"
  expect after([share("2026-03-01", 999.99)]) == "thank_you 1000.00"
  expect after([share("2020-03-01", 1000)]) == "we_miss_you 750.00"
}

test "what others paid earns thanks, and never raises the ask" {
  own = share("2020-03-01", 40)
  expect after([share("2026-06-01", 5000, :raised), own]) == "fundraiser 40.00"
  expect after([share("2026-06-01", 5000, :raised)]) == "fundraiser 25.00"
  expect after([share("2026-06-01", 5000, :matched), own]) == "renewal 45.00"
  expect after([share("2025-06-01", 5000, :raised), share("2025-07-01", 40)]) == "renewal 45.00"
}

test "monthly giving comes first, and then a pledge" {
  pledged = History { shares: [share("2026-01-01", 5000)], pledge_balance: 90, pledge_due: 7.5 }
  expect request(pledged) == "pledge_reminder 7.50"
  expect request(History { ..pledged, monthly: 20 }) == "monthly 40.00"
  expect request(History { pledge_balance: 90 }) == "renewal 25.00"
}

test "an ask is rounded up, and kept within the team's limits" {
  expect after([share("2026-01-01", 100.01)]) == "thank_you 105.00"
  expect after([share("2026-01-01", 1)]) == "thank_you 25.00"
  expect after([share("2026-01-01", 10_000_000_000)]) == "major 25000.00"
}

test "the team can change some rules and keep the rest" {
  team = json.decode<Rules>(
    `{"lapsed_after_months": 12, "round_up_to": 50, "ask_percent": {"we_miss_you": 30}}`
  )
  expect request(History { shares: [share("2025-10-31", 200)] }, team) == "we_miss_you 100.00"
  expect request(History { shares: [share("2025-11-01", 200)] }, team) == "renewal 250.00"
}

test "under any rules, a match or a friend's gift doesn't change what a letter asks" (
  team: Rules,
  shares: List<Share>,
  letter: Letter,
) {
  own = shares.filter(one => one.role == :gave)
  expect team.ask(letter, History { shares }) == team.ask(letter, History { shares: own })
}
