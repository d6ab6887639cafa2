# Reviews

## 2027-01-07, after substitutes (8eaa593)
One bug, in the search. None in substitutes.

### Bug: the search gives up on a four-step remake at 0.1% to 0.5%, with 14 materials and no clashes
Stock these, and nothing else. Each mold material has 1,000 uses.

| Mold | Shrinkage % | Minutes | Cast | Shrinkage % | Minutes |
|-|-|-|-|-|-|
| M1 | 0.03 | 41 | C1 | 15 | 10,080 |
| M2 | 0 | 138 | C2 | 0 | 53 |
| M3 | 0.01 | 10 | C3 | 25 | 1,440 |
| M4 | 0 | 103 | C4 | -0.03 | 38 |
| M5 | -0.01 | 92 | C5 | -0.02 | 143 |
| M6 | -0.02 | 53 | C6 | 0.02 | 46 |
| | | | C7 | -0.03 | 124 |
| | | | C8 | 0.01 | 22 |

Record a 300 mm sculpture, and take M1, C1, M2 and C2 from it in turn. The last is 254.924 mm. Mark
it damaged, and the three pieces between lost. Then `POST /pieces/:id/plans` for it, with a
`tolerance_percent` of 0.1, 0.25 or 0.5.

- **Right answer:** 201 with M3, C1, M3 and C2 from the sculpture, at 10,153 minutes and 254.950 mm.
  A separate forward search says that's the quickest at all three tolerances. The program itself
  offers it at 1%, and at 0.1% once C3, which it doesn't use, is out of stock. NOTES.md has the
  owner's decision that the search "shouldn't give up on a remake of a few steps at a tolerance of
  0.1% or more, with twenty materials and thirty clashes". The plan takes one week, well inside ten.
- **What it did:** 422 `search_too_large` at all three, after about a second.
- **How often:** I drew 144 shelves of twenty materials and thirty clashes. Each had a cast that
  shrinks 15 to 40% in 3 to 14 days, one that shrinks 8 to 25% within a day, and eighteen materials
  within 0.1% of no shrinkage. Of 1,144 pieces made in four steps through the slow cast, 109 got 422
  at 0.1%. I didn't work out the quickest plan for each of those. On shelves with more varied
  shrinkage, all of 2,800 remakes were found.
- The reply says to try a wider tolerance, but that can make it worse. On a shelf much like the one
  above, 0.1% was 201, and 0.25% and 0.5% were 422.

### For the owner to decide
These are gaps that NOTES.md or README.md names. I tried each, and it does as they say.
1. **A substitute that's already made can be refused** (open question 1). In the ticket's workshop,
   approve the mask's plan at 0.45%, and record step 1 in Epoxy. It's 409 `wrong_size`, where the
   ticket says 200. With a clash for Foam from Epoxy, it's 409 `clash` at 1% too. Recording the mold by
   hand is then 409 `reserved`, so the technician can't record it at all until a supervisor cancels.
2. **A substitute can go against a supervisor's clash, with no warning** (open question 2). Approve P,
   record that Epoxy can't be taken from Resin, and record step 1 in Epoxy. It's 200, and the plan goes
   on to make the mask from that mold. Nothing in the reply or the plan mentions the clash.
3. **Another program can cast from a worn-out mold.** The database took such a row from psql. It also
   let me delete a clash that was in force. No route does either.

### What I tried, with no other bug
- The ticket's cases 1 to 4, substitutes at the tolerance and among clashes, and later clashes on the
  planned and the used material.
- Odd names, numbers, ids, cursors and fields. Strangers, technicians and a replaced token.
- Repeats with an `Idempotency-Key`: later on, with another body or path, and by another caller.
- 39,000 random requests from eight callers at once. Sizes, totals, clashes and reservations held in
  all 4,327 plans, and nothing got a 5xx.
- Killing the server among 60 substitutes, and retrying them all. None was lost or made twice.
- 35,000 pieces, where requests took under 0.1 s. With 300 materials and 1,500 clashes, the slowest
  search took 16 s.
