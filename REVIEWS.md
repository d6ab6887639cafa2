# Reviews

## 2027-01-07, a second look (9abf425)
One bug, again a search that gives up. The code hasn't changed, so the next section's bug stands too.

### Bug: a larger surviving relative makes the search give up on a two-step remake, at 0.1% to 2%
Stock these twelve, and nothing else. Each mold material has 1,000 uses, and there are no clashes.

| Mold | Shrinkage % | Minutes | Cast | Shrinkage % | Minutes |
|-|-|-|-|-|-|
| M1 | -57 | 10,080 | C1 | 0 | 139 |
| M2 | 0.09 | 51 | C2 | -0.01 | 86 |
| M3 | -0.08 | 95 | C3 | 0.02 | 64 |
| | | | C4 | 0.04 | 124 |
| | | | C5 | 0.04 | 73 |
| | | | C6 | -0.01 | 104 |
| | | | C7 | -0.08 | 124 |
| | | | C8 | -0.02 | 77 |
| | | | C9 | 24 | 240 |

Record a 300 mm sculpture, and enlarge it twice, by taking M1, C1, M1 and C1 from it in turn. The
casts are 471 and 739.47 mm. Mark both molds lost, and the 471 mm cast damaged. Then
`POST /pieces/:id/plans` for that cast, with a `tolerance_percent` of 0.1, 0.25, 0.5, 1 or 2.

- **Right answer:** 201 with M1 and C1 from the sculpture, at 10,219 minutes and exactly 471 mm. That's
  how it was first made. A separate forward search, from both survivors, finds nothing quicker at any
  of the five tolerances. NOTES.md says that the search "shouldn't give up on a remake of a few steps
  at a tolerance of 0.1% or more, with twenty materials and thirty clashes".
- **What it did:** 422 `search_too_large` at all five, in 0.3 s.
- **How it differs from the last review's:** it depends on what else survives. Mark the 739.47 mm cast
  lost, which the plan doesn't use, and all five get that 201. So a cure that's only tried with a lone
  sculpture could miss it. Taking C9 out of stock also gets the 201 at 0.1%.
- **How often:** rarely. On drawn shelves of twenty, with one slow mold material that shrinks or
  expands a lot, it was 1 of 782 remakes with relatives and none of 766 without. I cut that one down
  to the above. On everyday shelves, all of 2,448 were found.

### For the owner to decide
1. **Going back to an older build ignores clashes.** README.md says to stop such copies, but nothing
   stops one from starting again. A build from before clashes (300f646) started on today's database,
   and offered a plan that met a clash in force. Approving it there was a 500, with no reason given.
2. **A technician can end a reservation.** Taking a mold from a reserved sculpture is 409 `reserved`.
   But a technician can mark it lost, then intact, and take the mold, and the plan stays `broken`.
   NOTES.md allows each of those. Neither the plan nor the piece shows who did it, or why it broke.
3. **`GET /healthz` is 200 while the database is unreachable,** though `GET /pieces` is then 503. A
   monitor that relies on it wouldn't notice.

### What I tried, with no other bug
- Upgrades from three earlier builds with plans under way, three copies migrating at once, old and new
  copies sharing a plan, and a key that's repeated across the upgrade.
- Killing the server at 25 moments of its first start. A `pg_dump` and restore, which kept the data
  and the rule that I then tried to break.
- Cutting the database's connections 609 times, 92 of them at a commit, during 100 whole remakes with
  keys. Nothing was lost or done twice. Without keys, no 503 with `Retry-After` had saved anything.
- 4,359 searches at the limits of size, shrinkage, minutes and tolerance, among alterations, clashes,
  reservations and earlier remakes. None panicked, and every target was right. A separate forward
  search could settle 3,638. It agreed with all but 23, where the program gave up and there was no
  plan of eight steps or fewer.
- A 999-step plan carried out to its end, with keys. Sixteen proposals at once under one key.
- Forty of the largest searches at once, which took 2 s and 535 MB, and held up no other write.
  A design with 300,000 pieces, where a plan took 1.5 s.
- Twelve forbidden changes from psql, which were all refused, and README.md's example.

## 2027-01-07, after substitutes (8eaa593)
One bug, in the search. None in substitutes.

### Bug: the search gives up on a four-step remake at 0.1% to 0.5%, with 14 materials and no clashes
Stock these, and nothing else. Each mold material has 1,000 uses.

| Mold | Shrinkage % | Minutes | Cast | Shrinkage % | Minutes |
|-|-|-|-|-|-|
| M1 | 0.03 | 41 | C1 | 15 | 10,080 |
| M2 | 0 | 138 | C2 | 0 | 53 |
| M3 | 0.01 | 10 | C3 | 25 | 1,440 |
| M4 | 0 | 103 | C4 | -0.03 | 38 |
| M5 | -0.01 | 92 | C5 | -0.02 | 143 |
| M6 | -0.02 | 53 | C6 | 0.02 | 46 |
| | | | C7 | -0.03 | 124 |
| | | | C8 | 0.01 | 22 |

Record a 300 mm sculpture, and take M1, C1, M2 and C2 from it in turn. The last is 254.924 mm. Mark
it damaged, and the three pieces between lost. Then `POST /pieces/:id/plans` for it, with a
`tolerance_percent` of 0.1, 0.25 or 0.5.

- **Right answer:** 201 with M3, C1, M3 and C2 from the sculpture, at 10,153 minutes and 254.950 mm.
  A separate forward search says that's the quickest at all three tolerances. The program itself
  offers it at 1%, and at 0.1% once C3, which it doesn't use, is out of stock. NOTES.md has the
  owner's decision that the search "shouldn't give up on a remake of a few steps at a tolerance of
  0.1% or more, with twenty materials and thirty clashes". The plan takes one week, well inside ten.
- **What it did:** 422 `search_too_large` at all three, after about a second.
- **How often:** I drew 144 shelves of twenty materials and thirty clashes. Each had a cast that
  shrinks 15 to 40% in 3 to 14 days, one that shrinks 8 to 25% within a day, and eighteen materials
  within 0.1% of no shrinkage. Of 1,144 pieces made in four steps through the slow cast, 109 got 422
  at 0.1%. I didn't work out the quickest plan for each of those. On shelves with more varied
  shrinkage, all of 2,800 remakes were found.
- The reply says to try a wider tolerance, but that can make it worse. On a shelf much like the one
  above, 0.1% was 201, and 0.25% and 0.5% were 422.

### For the owner to decide
These are gaps that NOTES.md or README.md names. I tried each, and it does as they say.
1. **A substitute that's already made can be refused** (open question 1). In the ticket's workshop,
   approve the mask's plan at 0.45%, and record step 1 in Epoxy. It's 409 `wrong_size`, where the
   ticket says 200. With a clash for Foam from Epoxy, it's 409 `clash` at 1% too. Recording the mold by
   hand is then 409 `reserved`, so the technician can't record it at all until a supervisor cancels.
2. **A substitute can go against a supervisor's clash, with no warning** (open question 2). Approve P,
   record that Epoxy can't be taken from Resin, and record step 1 in Epoxy. It's 200, and the plan goes
   on to make the mask from that mold. Nothing in the reply or the plan mentions the clash.
3. **Another program can cast from a worn-out mold.** The database took such a row from psql. It also
   let me delete a clash that was in force. No route does either.

### What I tried, with no other bug
- The ticket's cases 1 to 4, substitutes at the tolerance and among clashes, and later clashes on the
  planned and the used material.
- Odd names, numbers, ids, cursors and fields. Strangers, technicians and a replaced token.
- Repeats with an `Idempotency-Key`: later on, with another body or path, and by another caller.
- 39,000 random requests from eight callers at once. Sizes, totals, clashes and reservations held in
  all 4,327 plans, and nothing got a 5xx.
- Killing the server among 60 substitutes, and retrying them all. None was lost or made twice.
- 35,000 pieces, where requests took under 0.1 s. With 300 materials and 1,500 clashes, the slowest
  search took 16 s.
