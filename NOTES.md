# Notes

## Open questions
- **Which two products are they?** SPEC.md names neither server, so this project defines a small API for each, in API.md. A real product needs an adapter.
- **What are the team's rules?** SPEC.md gives none, so they're a file that the team writes, with defaults that are our guesses.
- **How far does a decline reach?** We take the cautious side: it covers the whole household, and any other that may hold the same person. So a placeholder email on many records takes them all off if one declines. left-off.csv names the record that declined.
- **Is there one currency, and is the year the calendar's?** We assume both.

## Rules that must always hold
1. Anyone who declined appeals, on either server, stays off the list, including after a merge.
2. Each gift counts once in the charity's total, however many people are thanked for it and however many records it has.
3. A pledge and its payments are never added together, and nobody is asked for more of a pledge than is left.
4. A loyal supporter is never told "we miss you", however their gift reached us.
5. A household is asked by what it gave itself, and not by what its employer matched or its friends gave.
6. No list is made from part of the records.

## Other rules
### Households
- A merged record's gifts go to its survivor's household. A survivor with no household or contact of its own takes the one that its old records agree on.
- A supporter with no contact joins the database household that has their email, if just one does. Otherwise they're a household of their own, with any other such supporters who share that email.
- Emails are compared without case or surrounding spaces, and one with no @ is ignored. For credit, a person's email never matches an organization's.
- Records *may be the same people* if any chain of these joins them: a merge, a household (even a former one), a contact link, an email, a name with its postal address, or being the two servers' payers of one gift. A name alone never does.
- A household is left off as deceased only if all its people have died. A death noted on a merged record counts.
- The address is the household's, or else a living member's. An online record fills a gap, unless a member has died.

### Gifts
- Only `donation_id` makes two entries one gift. A gift that just looks like a donation (the same household and amount, within 7 days) is counted, and put up for review.
- The giving service decides a donation's date, amount and status. The largest refund on any of its entries is taken off, in the year of the gift.
- A payout, a pending or failed donation, and a gift dated after `--as-of` aren't counted. An anonymous gift is.
- A household is thanked once for a gift, for the whole of it, and for the strongest reason: gave, matched or raised. Someone who's credited on another's direct gift raised it.
- An employer or a fund that passes money on is the payer, and isn't thanked.
- Only gifts from this year and last are put up for review.
- `--as-of` limits gifts and pledges. Declines, merges, refunds and plans are taken as they are now.

### Monthly giving and pledges
- Without an active plan, the run of months may end with this one or the last, and the monthly amount is its smallest month's. Pledge payments and a plan's own donations don't make such a run.
- A gift pays a pledge only if it names it, or if its plan does and it isn't older than the pledge. An unmarked gift of the amount that's due is put up for review.
- Paying more than a pledge is still a gift. A pledge with no installment is due in full, and a household with several is asked for the sum.

### Bad data
- A dangling reference, a circle of merges or a gift that's applied to two pledges stops the run. A `donation_id` that the service no longer has doesn't.
- An item that comes twice in a list is taken once. If the two differ, the run stops.
