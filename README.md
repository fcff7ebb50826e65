# Who Really Gave This Year
A command that reads a charity's donor database and its online giving service, credits each gift to the right households, and chooses a year-end request for each. It follows merged records, and gifts made through employers, family funds and friends' pages. It changes nothing on either server.

## Running it
Build it with `stet build`, which writes tmp/main. API.md says what the two servers have to send. To try it, serve the small charity in demo/ as both of them:

    python3 -m http.server 8765 --bind 127.0.0.1 --directory demo 2>/dev/null &
    export DONOR_DB_URL=http://127.0.0.1:8765 DONOR_DB_TOKEN=demo
    export GIVING_URL=http://127.0.0.1:8765 GIVING_TOKEN=demo
    sleep 1
    tmp/main --out tmp/appeal --as-of 2026-11-15
    kill $!

`--as-of` is today if you leave it out, and "this year" is its calendar year. The command prints the year's total and, apart from it, what's still pledged. It writes four sheets:

| File | What's in it |
|-|-|
| appeals.csv | The list: each household's address, letter, suggested amount and history |
| left-off.csv | Every other household, and why: declined, deceased, an organization, no members, or held |
| gifts.csv | This year's gifts, with who paid and who to thank. Its `counted` column adds up to the total |
| review.csv | Questions to settle before mailing, such as a gift that may have been entered twice |

Several households can be thanked for one gift, so the columns of appeals.csv don't add up to the total.

It exits with 1 if the records contradict each other, 2 for a bad option, setting or rule, 3 if a server can't be read and 4 if a sheet can't be saved. An earlier run's sheets may then still be in the folder, so mail only after a run that exits with 0.

## The letters
A household gets the first letter that fits. A gift is *recent* until `lapsed_after_months` whole calendar months have gone by. Its *own* gifts are those it made directly, by payroll or from a family fund.

| Letter | For a household that |
|-|-|
| monthly | has an active plan online, or gave in each of the last `monthly_after_months` months |
| pledge_reminder | has a pledge payment to make |
| major | gave recently, with a usual gift of at least `major_from` |
| thank_you | gave this year |
| fundraiser | recently raised money from others, and hasn't given since |
| renewal | has any other recent gift or match, or a pledge that's about to be paid off |
| we_miss_you | has only older gifts |
| first_gift | has none |

The last two are *held*, and go in left-off.csv, if the household has a gift on its way, a paused plan or a later pledge, or may be the same people as a current supporter.

A pledge reminder asks for the next installment, and first_gift for `minimum_ask`. The others ask for a percentage of the monthly amount, or else of the *usual gift*, which is the largest own gift in the last year that has one. That's rounded up, and then kept between the minimum and the maximum.

To change the rules, pass `--rules team.json`. These are the defaults, and the file can leave out any of them. `lapsed_after_months` has to be at least 12.

    {
      "lapsed_after_months": 18, "monthly_after_months": 3, "major_from": 1000,
      "minimum_ask": 25, "maximum_ask": 25000, "round_up_to": 5,
      "ask_percent": {
        "monthly": 200, "major": 110, "thank_you": 100,
        "fundraiser": 100, "renewal": 110, "we_miss_you": 75
      }
    }

## What's proved, and what's tested
Proved, for any records and rules:
- No household on the list has a record that declined, or is joined to one by any chain of merges, household memberships and links between the servers. Recognizing someone by email, by name and address or as a gift's payer is only tested.
- Entries for the same donation become exactly one gift, which is never worth more than one of them says, and every entry has its gift. Refunds and adding up the year are only tested.
- An open pledge's balance and its payments add up to just what was promised, until it's paid off. What's due on it never includes money that's been paid or is on its way. Finding a pledge's payments is only tested.
- A household whose history shows monthly giving, a pledge balance, or any part in a gift since this month of last year gets neither we_miss_you nor first_gift. Building that history is only tested.
- A pledge reminder asks for what the history says is due, and every other amount is within the team's limits.

Only tested: reading the servers, placing records in households, who is thanked, the choice among the other letters, that other people's money never raises an ask, the review questions and the sheets. Under simulated network and disk faults, the list is whole or isn't written. test/large.py checks every letter and amount for 100,000 households and a million records, which takes the program about 6 seconds and 1 GB.

Checked on every run: amounts, dates and ids are valid, every donor record says whether it declined, and no reference dangles.
