# Notes

## Open questions
- **Which two products are they?** SPEC.md names neither server, so this project defines a small API for each. A real product needs an adapter.
- **What are the team's rules?** SPEC.md gives none, so they're a file that the team writes, with defaults that are our guesses.
- **How far does a decline reach?** We take the cautious side: it covers the whole household, and any other that may hold the same person.
- **Is there one currency, and is the year the calendar's?** We assume both.

## Rules that must always hold
1. Anyone who declined appeals, on either server, stays off the list, including after a merge.
2. Each gift counts once in the charity's total, however many people are thanked for it and however many records it has.
3. A pledge and its payments are never added together, and nobody is asked for more of a pledge than is left.
4. A loyal supporter is never told "we miss you", however their gift reached us.
5. A household is asked by what it gave itself, and not by what its employer matched or its friends gave.
6. No list is made from part of the records.
