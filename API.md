# What the servers send
Every call is a GET with `Authorization: Bearer TOKEN`. Each list comes a page at a time:

    GET /gifts               {"items": [...], "next": "abc"}
    GET /gifts?cursor=abc    {"items": [...], "next": null}

- A page can be up to 16 MiB. `next` must be there, and is null on the last page.
- A call has 30 seconds. After a lost connection, a 429, 500, 502, 503 or 504, it's tried up to four times in all.
- Ids are strings, and can't be blank. Dates are like `"2026-12-31"`, in the charity's own time zone.
- Amounts are JSON numbers with at most two decimal places, from 0 to 10 billion.
- Fields in **bold** are required. Unknown fields are ignored.
- A record that was merged away stays in its list, with `merged_into` set to the id of the one that replaced it.
- `via` is `direct` (the default), `payroll`, `family_fund` or `employer_match`.

## The donor database
| List | Fields |
|-|-|
| /households | **id**, **name**, **declined_appeals**, address, merged_into |
| /contacts | **id**, **name**, **declined_appeals**, emails (a list), address, household_id, merged_into, organization (true or false), deceased (true or false) |
| /gifts | **id**, **date**, **amount**, refunded (an amount), via, payer_id, credited_ids, pledge_id, donation_id, payout (true or false) |
| /pledges | **id**, **contact_id**, **date**, **amount**, installment (an amount), canceled (true or false) |

A gift's `payer_id` is the contact whose money arrived, and is left out for an anonymous gift. `credited_ids` lists the other contacts behind it, such as the employee whose gift was matched. `donation_id` says that the gift is a copy of that online donation. `payout` marks the giving service's lump transfer to the bank, which isn't a gift.

## The giving service
| List | Fields |
|-|-|
| /supporters | **id**, **name**, **declined_appeals**, email, address, contact_id, merged_into, organization (true or false) |
| /donations | **id**, **date**, **amount**, **status** (`settled`, `pending` or `failed`), refunded (an amount), via, payer_id, credited_ids, page_id, plan_id, pledge_id |
| /plans | **id**, **supporter_id**, **amount** (each month), **status** (`active`, `paused` or `canceled`), pledge_id |
| /pages | **id**, **owner_id** |

`payer_id`, `credited_ids` and `owner_id` name supporters. `contact_id` and `pledge_id` name records in the donor database.
