// These tests run the real main against fakes of the servers, on a simulated machine whose date is
// 2027-03-01.
import csv
import server/scenarios {
  read_file, Behavior, CommandResult, FakeResponse, PeerRequest, Peers, peer_address, run_command,
  set_peer, set_peer_behavior,
}

with scenarios

// ## The fake servers

table home_of(list: Str) -> Str {
  "households" or "contacts" or "gifts" or "pledges" => "database"
  else => "giving"
}

// Holds each list's items as JSON, and sends them two at a time.
shared type Servers { lists: Map<Text, List<Text>> = Map() }

fn Servers.add(edit self, list: Str, items: [Str]) {
  for item in items { @lists.get_or_insert(list, []).push(item) }
}

Servers is Peers {
  fn respond(edit self, request: PeerRequest) -> FakeResponse {
    // Nothing is ever changed, and each token goes only to its own server.
    ["GET", list] = request.route else panic("only lists are read")
    expect request.peer == home_of(list)
    expect request.header("authorization") == "Bearer placeholder-{request.peer}"

    // The cursor has characters that need escaping in an address.
    cursor = request.query.get("cursor") else "a&b +0"
    start = cursor.trim_prefix("a&b +").to_int() else panic("a cursor comes back as it was sent")
    items = @lists.get_or_insert(list, [])[start..]
    next = if items.size > 2 { "\"a&b +{start + 2}\"" } else { "null" }
    FakeResponse { body: "\{\"items\": [{items.first_items(2).join(",")}], \"next\": {next}\}" }
  }
}

with Peers = Servers {}

fn with_servers(scene: fn()) {
  variables: [Str] = [
    "DONOR_DB_URL={peer_address("database")}",
    "DONOR_DB_TOKEN=placeholder-database",
    "GIVING_URL={peer_address("giving")}",
    "GIVING_TOKEN=placeholder-giving",
  ]
  scenarios.run(main, autostart: false, settings: variables, scene)
}

fn run_tool() -> CommandResult { run_command("--out out") }

// Returns a sheet's rows, with | between the cells.
fn sheet(name: Str) -> List<Text> {
  text = read_file("out/{name}.csv") else panic("the sheet wasn't written")
  csv.rows(text, ',').map(row => row.join("|"))
}

fn expect_refusal(exit_code: Int, words: Str) {
  outcome = run_tool()
  expect outcome.stderr.contains(words)
  expect outcome.exit_code == exit_code and outcome.stdout == ""
  expect read_file("out/gifts.csv") is none
}

// ## Reading the servers

test "every page is read, and an item on two pages is taken once" {
  with_servers(() => {
    for id in [1, 2, 2, 3, 4] {
      Peers.add("gifts", ["\{\"id\": \"g{id}\", \"date\": \"2027-01-05\", \"amount\": 10\}"])
    }

    expect run_tool().stdout.contains("Received in 2027, up to 2027-03-01: 40.00\n")
  })
}

test "the giving service's payout isn't a gift" {
  with_servers(() => {
    Peers.add("gifts", [`{"id": "g1", "date": "2027-01-05", "amount": 900, "payout": true}`])
    expect run_tool().stdout.contains("up to 2027-03-01: 0.00\n")
  })
}

test "a record that changes between pages stops the run" {
  with_servers(() => {
    Peers.add("contacts", [
      `{"id": "c1", "name": "Ann", "declined_appeals": false}`,
      `{"id": "c1", "name": "Ann", "declined_appeals": true}`,
    ])
    expect_refusal(3, "can't read contacts from the donor database: c1 came twice")
  })
}

test "the giving service is read too" {
  with_servers(() => {
    Peers.add("supporters", [`{"id": "s1", "name": "Ann", "declined_appeals": false}`])
    Peers.add("donations", [`{"id": "d1", "date": "2027-01-05", "amount": 9, "status": "settled"}`])
    expect run_tool().stdout.contains("up to 2027-03-01: 9.00\n")
  })
}

test "every donor record has to say whether they declined" {
  list = each("households", "contacts", "supporters")
  with_servers(() => {
    Peers.add(list, [`{"id": "1", "name": "Ann"}`])
    expect_refusal(3, "declined_appeals")
  })
}

test "a gift that makes no sense stops the run" {
  (fields, words) = each(
    (`"date": "2027-01-05", "amount": -5`, "amount"),
    (`"date": "2027-01-05", "amount": 5.001`, "amount"),
    (`"date": "2027-01-05", "amount": 1e15`, "amount"),
    (`"date": "2027-02-30", "amount": 5`, "date"),
    (`"date": "2027-01-05", "amount": 5, "via": "barter"`, "via"),
    (`"date": "2027-01-05", "amount": 5, "refunded": 6`, "more was refunded"),
  )
  with_servers(() => {
    Peers.add("gifts", ["\{\"id\": \"g1\", {fields}\}"])
    expect_refusal(3, words)
  })
}

test "a list that has no clear end stops the run" {
  (body, words) = each(
    (`{"items": [], "next": "a&b +0"}`, "go round in a circle"),
    (`{"items": []}`, "whether another follows"),
    (`{"items": [`, "can't read contacts"),
  )
  with_servers(() => {
    set_peer_behavior("database", Behavior { path: "/contacts", body })
    expect_refusal(3, words)
  })
}

test "a server that refuses stops the run" {
  peer = each("database", "giving")
  status = each(401, 404, 503)
  with_servers(() => {
    set_peer(peer, :status(status))
    expect_refusal(3, "{status}")
  })
}

test "a missing setting is named" {
  scenarios.run(main, autostart: false, () => expect_refusal(2, "DONOR_DB_URL"))
}

test "records that contradict each other stop the run" {
  with_servers(() => {
    Peers.add("contacts", [
      `{"id": "1", "name": "A", "declined_appeals": true, "merged_into": "2"}`,
    ])
    expect_refusal(1, "who-gave: contact:1 refers to contact:2, which is missing\n")
  })
}

// ## The sheets

test "the gift sheet says who paid, who to thank and what was counted" {
  with_servers(() => {
    Peers.add("contacts", [
      `{"id": "1", "name": "Ann", "declined_appeals": false}`,
      `{"id": "2", "name": "Acme", "organization": true, "declined_appeals": false}`,
    ])
    Peers.add("supporters", [`{"id": "1", "name": "=Bo()", "declined_appeals": false}`])
    Peers.add("gifts", [
      `{"id": "1", "date": "2027-02-01", "amount": 50, "via": "employer_match", "payer_id": "2", "credited_ids": ["1"]}`,
      `{"id": "2", "date": "2027-01-06", "amount": 9.5, "donation_id": "1"}`,
      `{"id": "3", "date": "2027-02-02", "amount": 7, "refunded": 7}`,
      `{"id": "4", "date": "2027-04-01", "amount": 7}`,
      `{"id": "5", "date": "2026-04-01", "amount": 7}`,
    ])
    Peers.add("donations", [
      `{"id": "1", "date": "2027-01-05", "amount": 9.5, "status": "settled", "payer_id": "1"}`,
      `{"id": "2", "date": "2027-02-03", "amount": 7, "status": "failed"}`,
    ])
    expect run_tool().stdout.contains("up to 2027-03-01: 59.50\n")
    expect sheet("gifts") == [
      "date|counted|status|via|paid_by|thank|records",
      "2027-01-05|9.50|received|direct|'=Bo() (supporter:1)|'=Bo() (supporter:1) gave|gift:2 donation:1",
      "2027-02-01|50.00|received|employer_match|Acme (contact:2)|Ann (contact:1) matched|gift:1",
      "2027-02-02|0.00|refunded|direct|||gift:3",
      "2027-02-03|0.00|failed|direct|||donation:2",
      "2027-04-01|0.00|later|direct|||gift:4",
    ]
  })
}

test "a pledge isn't in the total, and its payments are" {
  with_servers(() => {
    Peers.add("contacts", [`{"id": "1", "name": "Ann", "declined_appeals": false}`])
    Peers.add("pledges", [`{"id": "1", "contact_id": "1", "date": "2027-01-02", "amount": 5000}`])
    Peers.add("gifts", [`{"id": "1", "date": "2027-02-01", "amount": 1250, "pledge_id": "1"}`])
    expect run_tool().stdout.contains(": 1,250.00\nPledged and not yet received: 3,750.00\n")
  })
}

test "a folder that can't be written is reported" {
  with_servers(() => {
    scenarios.write_file("out", "a file")
    expect_refusal(4, "out")
  })
}
