// These tests run the real main against fakes of the servers, on a simulated machine whose date is
// 2027-03-01.
import csv
import tasks
import server/scenarios {
  read_file, Behavior, CommandResult, FakeResponse, PeerRequest, Peers, peer_address, run_command,
  set_peer, set_peer_behavior,
}

with scenarios

// ## The fake servers

table home_of(list: Str) -> Str {
  "households" or "contacts" or "gifts" or "pledges" => "database"
  else => "giving"
}

// Holds each list's items as JSON, and sends them two at a time.
shared type Servers { lists: Map<Text, List<Text>> = Map() }

fn Servers.add(edit self, list: Str, items: [Str]) {
  for item in items { @lists.get_or_insert(list, []).push(item) }
}

Servers is Peers {
  fn respond(edit self, request: PeerRequest) -> FakeResponse {
    // Nothing is ever changed, and each token goes only to its own server.
    ["GET", list] = request.route else panic("only lists are read")
    expect request.peer == home_of(list)
    expect request.header("authorization") == "Bearer placeholder-{request.peer}"

    // The cursor has characters that need escaping in an address.
    cursor = request.query.get("cursor") else "a&b +0"
    start = cursor.trim_prefix("a&b +").to_int() else panic("a cursor comes back as it was sent")
    items = @lists.get_or_insert(list, [])[start..]
    next = if items.size > 2 { "\"a&b +{start + 2}\"" } else { "null" }
    FakeResponse { body: "\{\"items\": [{items.first_items(2).join(",")}], \"next\": {next}\}" }
  }
}

with Peers = Servers {}

fn with_servers(scene: fn()) {
  variables: [Str] = [
    "DONOR_DB_URL={peer_address("database")}",
    "DONOR_DB_TOKEN=placeholder-database",
    "GIVING_URL={peer_address("giving")}",
    "GIVING_TOKEN=placeholder-giving",
  ]
  scenarios.run(main, autostart: false, settings: variables, scene)
}

fn run_tool(options: Str = "") -> CommandResult { run_command("--out out {options}") }

// Returns a sheet's rows, with | between the cells.
fn sheet(name: Str) -> List<Text> {
  text = read_file("out/{name}.csv") else panic("the sheet wasn't written")
  csv.rows(text, ',').map(row => row.join("|"))
}

fn expect_refusal(exit_code: Int, words: Str, options: Str = "") {
  outcome = run_tool(options)
  expect outcome.stderr.contains(words)
  expect outcome.exit_code == exit_code and outcome.stdout == ""
  expect read_file("out/appeals.csv") is none
}

// ## Reading the servers

test "every page is read, and an item on two pages is taken once" {
  with_servers(() => {
    for id in [1, 2, 2, 3, 4] {
      Peers.add("gifts", ["\{\"id\": \"g{id}\", \"date\": \"2027-01-05\", \"amount\": 10\}"])
    }

    expect run_tool().stdout.contains("Received in 2027, up to 2027-03-01: 40.00\n")
  })
}

test "the giving service's payout isn't a gift" {
  with_servers(() => {
    Peers.add("gifts", [`{"id": "g1", "date": "2027-01-05", "amount": 900, "payout": true}`])
    expect run_tool().stdout.contains("up to 2027-03-01: 0.00\n")
  })
}

test "a record that changes between pages stops the run" {
  with_servers(() => {
    Peers.add("contacts", [
      `{"id": "c1", "name": "Ann", "declined_appeals": false}`,
      `{"id": "c1", "name": "Ann", "declined_appeals": true}`,
    ])
    expect_refusal(3, "can't read contacts from the donor database: c1 came twice")
  })
}

test "the giving service is read too" {
  with_servers(() => {
    Peers.add("supporters", [`{"id": "s1", "name": "Ann", "declined_appeals": false}`])
    Peers.add("donations", [`{"id": "d1", "date": "2027-01-05", "amount": 9, "status": "settled"}`])
    expect run_tool().stdout.contains("up to 2027-03-01: 9.00\n")
  })
}

test "every donor record has to say whether they declined" {
  list = each("households", "contacts", "supporters")
  with_servers(() => {
    Peers.add(list, [`{"id": "1", "name": "Ann"}`])
    expect_refusal(3, "declined_appeals")
  })
}

test "a gift that makes no sense stops the run" {
  (fields, words) = each(
    (`"date": "2027-01-05", "amount": -5`, "amount"),
    (`"date": "2027-01-05", "amount": 5.001`, "amount"),
    (`"date": "2027-01-05", "amount": 1e15`, "amount"),
    (`"date": "2027-01-05", "amount": 5, "donation_id": ""`, "can't be blank"),
    (`"date": "2027-02-30", "amount": 5`, "date"),
    (`"date": "2027-01-05", "amount": 5, "via": "barter"`, "via"),
    (`"date": "2027-01-05", "amount": 5, "refunded": 6`, "more was refunded"),
  )
  with_servers(() => {
    Peers.add("gifts", ["\{\"id\": \"g1\", {fields}\}"])
    expect_refusal(3, words)
  })
}

test "a list that has no clear end stops the run" {
  (body, words) = each(
    (`{"items": [], "next": "a&b +0"}`, "go round in a circle"),
    (`{"items": []}`, "whether another follows"),
    (`{"items": [`, "can't read contacts"),
  )
  with_servers(() => {
    set_peer_behavior("database", Behavior { path: "/contacts", body })
    expect_refusal(3, words)
  })
}

test "a server that refuses stops the run" {
  peer = each("database", "giving")
  status = each(401, 404, 503)
  with_servers(() => {
    set_peer(peer, :status(status))
    expect_refusal(3, "{status}")
  })
}

test "a missing setting is named" {
  scenarios.run(main, autostart: false, () => expect_refusal(2, "DONOR_DB_URL"))
}

test "records that contradict each other stop the run" {
  with_servers(() => {
    Peers.add("contacts", [
      `{"id": "1", "name": "A", "declined_appeals": true, "merged_into": "2"}`,
    ])
    expect_refusal(1, "who-gave: contact:1 refers to contact:2, which is missing\n")
  })
}

// ## The sheets

test "the gift sheet says who paid, who to thank and what was counted" {
  with_servers(() => {
    Peers.add("contacts", [
      `{"id": "1", "name": "Ann", "declined_appeals": false}`,
      `{"id": "2", "name": "Acme", "organization": true, "declined_appeals": false}`,
    ])
    Peers.add("supporters", [`{"id": "1", "name": "=Bo()", "declined_appeals": false}`])
    Peers.add("gifts", [
      `{"id": "1", "date": "2027-02-01", "amount": 50, "via": "employer_match", "payer_id": "2", "credited_ids": ["1"]}`,
      `{"id": "2", "date": "2027-01-06", "amount": 9.5, "donation_id": "1"}`,
      `{"id": "3", "date": "2027-02-02", "amount": 7, "refunded": 7}`,
      `{"id": "4", "date": "2027-04-01", "amount": 7}`,
      `{"id": "5", "date": "2026-04-01", "amount": 7}`,
    ])
    Peers.add("donations", [
      `{"id": "1", "date": "2027-01-05", "amount": 9.5, "status": "settled", "payer_id": "1"}`,
      `{"id": "2", "date": "2027-02-03", "amount": 7, "status": "failed"}`,
    ])
    expect run_tool().stdout.contains("up to 2027-03-01: 59.50\n")
    expect sheet("gifts") == [
      "date|counted|status|via|paid_by|thank|records",
      "2027-01-05|9.50|received|direct|'=Bo() (supporter:1)|'=Bo() (supporter:1) gave|gift:2 donation:1",
      "2027-02-01|50.00|received|employer_match|Acme (contact:2)|Ann (contact:1) matched|gift:1",
      "2027-02-02|0.00|refunded|direct|||gift:3",
      "2027-02-03|0.00|failed|direct|||donation:2",
      "2027-04-01|0.00|later|direct|||gift:4",
    ]
  })
}

test "a pledge isn't in the total, and its payments are" {
  with_servers(() => {
    Peers.add("contacts", [`{"id": "1", "name": "Ann", "declined_appeals": false}`])
    Peers.add("pledges", [`{"id": "1", "contact_id": "1", "date": "2027-01-02", "amount": 5000}`])
    Peers.add("gifts", [`{"id": "1", "date": "2027-02-01", "amount": 1250, "pledge_id": "1"}`])
    expect run_tool().stdout.contains(": 1,250.00\nPledged and not yet received: 3,750.00\n")
  })
}

test "a folder that can't be written is reported" {
  with_servers(() => {
    scenarios.write_file("out", "a file")
    expect_refusal(4, "out")
  })
}

// ## A whole charity

// The Lees gave by check until Ann began giving online. Bo raises money and Cy gives monthly. Di
// has a pledge, which her family's fund pays, and Ed has lapsed. Flo declined on an old profile.
fn add_charity() {
  Peers.add("households", [
    `{"id": "1", "name": "The Lees", "address": "1 Elm St, Dover", "declined_appeals": false}`,
    `{"id": "2", "name": "Lee (old)", "merged_into": "1", "declined_appeals": false}`,
  ])
  Peers.add("contacts", [
    `{"id": "ann", "name": "Ann Lee", "emails": ["ann@x"], "household_id": "2", "declined_appeals": false}`,
    `{"id": "di", "name": "Di", "address": "4 Oak St", "declined_appeals": false}`,
    `{"id": "ed", "name": "Ed", "address": "5 Ash St", "declined_appeals": false}`,
    `{"id": "flo", "name": "Flo", "declined_appeals": false}`,
    `{"id": "fund", "name": "Trust", "organization": true, "declined_appeals": false}`,
    `{"id": "gus", "name": "Gus", "deceased": true, "declined_appeals": false}`,
  ])
  Peers.add("pledges", [
    `{"id": "1", "contact_id": "di", "date": "2026-01-02", "amount": 3000, "installment": 1000}`,
  ])
  Peers.add("gifts", [
    `{"id": "1", "date": "2023-12-01", "amount": 100, "payer_id": "ann"}`,
    `{"id": "2", "date": "2022-12-01", "amount": 200, "payer_id": "ed"}`,
    `{"id": "3", "date": "2026-06-01", "amount": 1000, "via": "family_fund", "payer_id": "fund", "credited_ids": ["di"], "pledge_id": "1"}`,
    `{"id": "4", "date": "2026-07-01", "amount": 40, "payer_id": "flo"}`,
  ])
  Peers.add("supporters", [
    `{"id": "ann", "name": "Annie", "email": "ANN@x", "declined_appeals": false}`,
    `{"id": "bo", "name": "Bo", "email": "bo@x", "declined_appeals": false}`,
    `{"id": "cy", "name": "Cy", "email": "cy@x", "declined_appeals": false}`,
    `{"id": "flo", "name": "Flo", "contact_id": "flo", "declined_appeals": false}`,
    `{"id": "old", "name": "Florence", "merged_into": "flo", "declined_appeals": true}`,
  ])
  Peers.add("pages", [`{"id": "run", "owner_id": "bo"}`])
  Peers.add("plans", [`{"id": "1", "supporter_id": "cy", "amount": 20, "status": "active"}`])
  Peers.add("donations", [
    `{"id": "1", "date": "2026-10-01", "amount": 120, "status": "settled", "payer_id": "ann", "page_id": "run"}`,
    `{"id": "2", "date": "2026-11-01", "amount": 20, "status": "settled", "payer_id": "cy", "plan_id": "1"}`,
  ])
}

const year_end = "--as-of 2026-11-15"

const charity_list: List<Text> = [
  "household|name|address|email|letter|suggested|gave_this_year|matched_this_year|raised_this_year|last_gave|monthly|pledge_balance|history",
  "household:1|The Lees|1 Elm St, Dover|ann@x|thank_you|120.00|120.00|0.00|0.00|2026-10-01|0.00|0.00|2023: gave 100.00; 2026: gave 120.00",
  "contact:di|Di|4 Oak St||pledge_reminder|1000.00|1000.00|0.00|0.00|2026-06-01|0.00|2000.00|2026: gave 1000.00",
  "contact:ed|Ed|5 Ash St||we_miss_you|150.00|0.00|0.00|0.00|2022-12-01|0.00|0.00|2022: gave 200.00",
  "supporter:bo|Bo||bo@x|fundraiser|25.00|0.00|0.00|120.00||0.00|0.00|2026: raised 120.00",
  "supporter:cy|Cy||cy@x|monthly|40.00|20.00|0.00|0.00|2026-11-01|20.00|0.00|2026: gave 20.00",
]

test "each household gets a fitting request, or a reason for being left off" {
  with_servers(() => {
    add_charity()
    expect run_tool(year_end) == CommandResult {
      stdout: """
        Received in 2026, up to 2026-11-15: 1,180.00
        Pledged and not yet received: 2,000.00
        Households on the list: 5
          monthly: 1
          pledge_reminder: 1
          thank_you: 1
          fundraiser: 1
          we_miss_you: 1
        Left off: 3
        Questions to review: 0

        """,
    }

    expect sheet("appeals") == charity_list
    expect sheet("left-off") == [
      "household|name|reason",
      "contact:flo|Flo|declined: Florence (supporter:old)",
      "contact:fund|Trust|organization",
      "contact:gus|Gus|deceased",
    ]
  })
}

test "a doubtful gift is put to the team" {
  with_servers(() => {
    add_charity()
    Peers.add("gifts", [`{"id": "5", "date": "2026-10-03", "amount": 120, "payer_id": "ann"}`])
    expect run_tool(year_end).stdout.ends_with("Questions to review: 1\n")
    expect sheet("review")
      == ["record|question", "gift:5|Is this the same gift as donation:1? Both were counted."]
  })
}

test "the team's rules come from a file" {
  with_servers(() => {
    add_charity()
    scenarios.write_file(
      "team.json",
      `{"lapsed_after_months": 60, "ask_percent": {"renewal": 150}}`,
    )
    expect run_tool("{year_end} --rules team.json").exit_code == 0
    expect sheet("appeals")[3].starts_with("contact:ed|Ed|5 Ash St||renewal|300.00|")
  })
}

test "a mistake in the rules is named" {
  (text, words) = each(
    (`{"lapsed_after_months": 11}`, "lapsed_after_months"),
    (`{"minimun_ask": 5}`, "minimun_ask"),
    (`{"minimum_ask": 50, "maximum_ask": 40}`, "minimum_ask is above maximum_ask"),
    (`{"round_up_to": 0}`, "round_up_to"),
  )
  with_servers(() => {
    scenarios.write_file("team.json", text)
    expect_refusal(2, words, "--rules team.json")
  })
}

test "whatever fails, there's the whole list or none" {
  with_servers(() => {
    add_charity()
    outcome = simulate(() => run_tool(year_end))
    if outcome.exit_code == 0 or read_file("out/appeals.csv") is not none {
      expect sheet("appeals") == charity_list
    }

    expect run_tool(year_end).exit_code == 0 and sheet("appeals") == charity_list
  })
}

test "two runs at once leave the sheets of one of them" {
  with_servers(() => {
    add_charity()
    days = [year_end, "--as-of 2023-12-31"]
    outcomes = simulate(only: [], () => tasks.map_index(2, n => run_tool(days[n])))
    expect outcomes.all(outcome => outcome.exit_code == 0)
    expect (sheet("appeals") == charity_list) == sheet("gifts")[1].starts_with("2026")
  })
}
