# Molds and Masters

An HTTP service on Postgres for a creature workshop. Technicians record each sculpture, the molds
taken from it and the casts taken from those. When a piece is damaged, the service searches its
surviving relatives for the quickest molding and casting that gives the right size, keeping clear
of materials that are known to clash. A supervisor approves the plan, which reserves what it needs.

## Running it
It needs Postgres 14 or later. `stet build` writes the program to tmp/main.

    export ADMIN_TOKEN=$(openssl rand -hex 16)    # signs in as the first supervisor
    DATABASE_URL=postgres://… tmp/main            # serves http://127.0.0.1:8080; see HOST and PORT

It migrates the database as it starts, and from then on every earlier build refuses to start on that
database. **Stop any running copies of an earlier build by hand first,** since nothing else stops them.
They'd fail any request that breaks a plan, and the older ones would offer plans that meet a clash.

To try it on a development database, run `kit/bin/with-database tmp/main`. Then, with the same
ADMIN_TOKEN, a mask tears and is remade:

```sh
api() { curl -sS -w '\n' -H "Authorization: Bearer $ADMIN_TOKEN" -X "$1" "127.0.0.1:8080$2" ${3:+--json} ${3:+"$3"}; }

api POST /materials '{"name":"Plaster","makes":"mold","shrinkage_percent":-0.08,"minutes":600,"uses":1}'
api POST /materials '{"name":"Foam latex","makes":"cast","shrinkage_percent":10,"minutes":240}'
api POST /sculptures '{"name":"Goblin","size_mm":300}'
api POST /pieces/1/molds '{"name":"Goblin mold","material_id":1}'
api POST /pieces/2/casts '{"name":"Goblin mask","material_id":2}'   # 270.216 mm; the mold is worn out

api PATCH /pieces/3 '{"condition":"damaged"}'
api POST /pieces/3/plans '{"tolerance_percent":0.5}'                # two steps, 840 minutes
api POST /plans/1/approve
api POST /plans/1/steps/1 '{"name":"Second goblin mold"}'
api POST /plans/1/steps/2 '{"name":"Second goblin mask"}'           # completed
```

## Routes
Each needs a bearer token, and those marked S need a supervisor's. A `?` marks an optional field.

| Route | Fields | |
|-|-|-|
| `POST /accounts` S | `name`, `role` (`technician` or `supervisor`) | `GET /accounts` S lists them |
| `POST /accounts/:id/token` S | | Gives a new token, and ends the last one. For the admin, change ADMIN_TOKEN instead |
| `POST /materials` | `name`, `makes` (`mold` or `cast`), `shrinkage_percent`, `minutes`, and for molds `uses` | `GET /materials` lists them |
| `PATCH /materials/:id` | `in_stock` | |
| `POST /clashes` S | `parent_material_id`, `material_id?`, `reason` | Says that the material, or with none any material, can't be taken from a piece in the parent material. Replies with any `broken_plan_ids`. `GET /clashes` lists them for everyone, lifted ones too |
| `POST /clashes/:id/lift` S | | Ends a clash |
| `POST /sculptures` | `name`, `size_mm` | Starts a design |
| `POST /pieces/:id/molds` or `/casts` | `name`, `material_id` | A cast takes one of its mold's uses |
| `POST /pieces/:id/alterations` | `name`, `size_mm?` | Reworks a positive into a new design |
| `PATCH /pieces/:id` | `name?`, `condition?` (`intact`, `damaged` or `lost`), `uses_left?` | Replies with any `broken_plan_ids` |
| `GET /pieces`, `GET /pieces/:id` | Filters: `design_id`, `kind`, `condition` | One that has been remade has a `replaced_by_id` |
| `POST /pieces/:id/plans` | `tolerance_percent`, `material_id?`, `size_mm?` | Proposes the quickest plan in which no step clashes, or is 409 `no_plan`. A replacement is remade at the `target_mm` of the plan that made it, unless `size_mm` is given |
| `POST /plans/:id/approve` or `/cancel` S | | Makes or ends the reservation. Approving a plan with a step that now clashes is 409 `clash` |
| `POST /plans/:id/steps/:number` | `name`, `material_id?` | Records the next step's piece, in a substitute material if one is named. That step then shows its `planned_material_id`, and the later sizes and the plan's totals follow. A substitute is 409 `wrong_material` at the last step, `clash` if the next step would clash with it, and `wrong_size` if the plan would miss its tolerance. The last step supersedes the other proposals for the remade piece |
| `GET /plans`, `GET /plans/:id` | Filters: `piece_id`, `status` | A status is `proposed`, `approved`, `completed`, `canceled`, `broken` or `superseded` |

A list has up to 100 `items`; pass its `next` as `?after=` for more. A refusal has an `error`, and a
409 has a `code` too. NOTES.md has the finer rules.

A broken plan shows `broken_by`, the account whose request broke it, `broken_at`, and a `broken_reason`
of `damaged`, `lost`, `worn` (too few uses left) or `clash`. These never change. A plan with another
status doesn't have them, and nor does one that broke before they were kept.

`GET /healthz` needs no token. It's 503 while the database can't be reached or takes over 1.5 seconds
to answer, and 200 once it's back.

**A write may get 503 when many callers collide.** Nothing was saved, so wait for the seconds in its
`Retry-After` header, plus a little at random, and send it again. After a 503 without that header,
another 5xx or no reply, the write may have been saved. So give each write its own `Idempotency-Key`
header, and retry with the same key and body. Within a day, it's then done only once. A request for a
token ignores the key, so use the token from the last try.

## Where the search gives up
It never offers a plan that it can't show is the quickest, and replies 422 `search_too_large` instead.
Most searches take a fraction of a second, a hard one a few seconds, and one that gives up can take ten.

- **If the quickest plan has over 1,000 steps.** That's so even when there's a slower one of a few steps,
  as when 1,500 copies in quick materials would beat one in a material that takes weeks.
- **At a tolerance under 0.1%,** after weighing two million candidate steps. That's likeliest for a large
  piece with a tolerance under 0.01%. The limit is the same at any tolerance if clashes leave over forty
  materials that each give something different.
- **At 0.1% or more,** after weighing 22 million, or if it would have to keep over two million at once.
  With twenty materials and thirty clashes, that has only been seen on a remake of a few steps where the
  quickest plan takes over ten weeks, and the quick materials change a size by 0.01% or less.

## What's proved, and what isn't
**Proved,** of the code in src/workshop/
- Each step's size is the one before less its shrinkage, to the nearest micrometer, and the sizes
  that count as within a tolerance are exactly those that are.
- The check on a plan passes every good plan, and no other. A good plan:
  - Starts from a free piece of the same design.
  - Alternates molds and positives, in materials that are in stock.
  - Has no step that clashes with the piece that it's taken from.
  - Keeps every piece from 0.001 mm to 100 m, and ends within the tolerance, in the material asked for.
- When a plan is proposed, its minutes are the sum of its steps', and its size is what they make.
- If the search finds a plan, no good plan of any length is quicker, or as quick with fewer steps,
  and no other piece that suits its steps would end nearer the wanted size. If it says that there's
  no plan, there's no good one.
- The check on a substitute passes exactly when it's of the step's kind, the step isn't the last, no
  later step would clash, every piece would be in range, and the plan would end within its tolerance.
  Later steps keep their materials, and each size follows from the one before. The substitute itself
  may clash with the piece that it was taken from.
- A piece counts as free exactly when it's intact, and is either a positive that no plan has reserved
  or a mold with more uses left than reservations. After damage or wear, the number of reservations
  to drop is just the number that it can no longer serve.

**Where the proofs stop**
- They take the records of pieces, materials and clashes as given. Loading and saving those isn't
  proved, nor is counting a mold's uses and reservations, or giving an altered piece a new design. So
  the rules on overbooking and on altered sculptures also rest on the checks and tests below.
- Nor do they cover choosing the wanted size, a plan's minutes after a substitute, choosing which
  plans to break after damage or a new clash, what those then show, or the replies.
- They let the search give up, and don't say that it ends or never panics.

**Checked as it runs**
- Every plan goes through the check on a plan when it's found, and again when it's approved. Every
  substitute goes through its own.
- At each commit, the database refuses these, whichever route or program sent them:
  - A piece that's booked for more plans than it can serve.
  - A mold or a cast that doesn't alternate with its parent, share its design or follow from its
    size, or whose parent is damaged, lost or altered.
  - A change to a piece's lineage or size, or to a material apart from its stock. An alteration
    can't be undone, nor a piece or a plan deleted.
  - A change to what a plan and its steps were proposed as, apart from a substitute and the sizes
    and minutes that follow from it. A substitute has to be saved as its step is recorded, name the
    material that it replaced, and not be at the last step.
  - A plan that's outside its tolerance or from another design, or whose steps don't alternate,
    follow in size, end in its size and material, or add up to its minutes.
  - A stored token for the admin.
  - An approval that doesn't name a supervisor, or a plan that goes back to an earlier status.
  - A completion that leaves a proposal for the same piece waiting, any change to a superseded
    plan's status, and superseding a proposal whose piece hasn't been remade.
  - A step's piece that isn't in its material or taken from the piece before, and so one of another
    size than the step shows.
  - A reservation on anything but what the plan needs next, and a plan that's completed with a step left.
  - Approving a plan with a step that clashes, and a new clash or a substitute that leaves an
    approved plan with such a step to do. If two of those arrive together, that relies on both being
    serializable, as the service is.
  - A plan that breaks without an account, a time and a reason, any later change to those, and any of
    them on a plan that isn't broken.
  - Any edit to a clash but lifting it.
- Most of those rules look at a row as it's written, so they don't go back over older ones.
- Only the service counts a mold's casts. The database would let another program add a cast from a
  worn-out mold, or without taking one of its uses. It would also let one delete a clash.

**Only tested**
- That the search usually answers without giving up. It's compared with trying every sequence of up
  to six steps, and with a forward search for longer plans, such as ones of 22 to 70 steps in eight
  everyday materials. Both comparisons are also made among clashes. On one shelf of up to twenty
  materials, it has to remake 200 pieces from their sculptures, at tolerances from 0 to 0.1%. On the
  same shelf, it has to find a remake of up to six steps at 0.1% with each of 300 sets of thirty clashes.
  It has to find one at 0.1% to 2% on each of 600 drawn shelves with a slow material among quick ones,
  from sculptures of up to 30 m, with other relatives surviving. That test lets a plan be of any length.
- That a valid request is accepted, and any other gets the right refusal. Random requests about
  pieces, stock, clashes and plans, one at a time and three at once, have to get the status and leave
  the rows that a plain model says. That covers counting reservations, a cast using up a mold's use,
  giving an altered piece a new design, and recording the real caller as the approver. It also
  covers a broken plan naming the right account and reason.
- That a clash breaks no plan that it needn't, that a refusal gives its reason, and that a clash and
  an approval which race, on one copy of the server or two, never leave the plan approved.
- That a substitute gets the right refusal, which changes nothing, and that one which races a clash,
  on one copy of the server or two, never leaves a clashing step to do. Random substitutes, three at
  once, are compared with the model too.
- That a remake of a remake is measured against the first size, or the last that was named. Drawn
  chains of molds and of casts, eight remakes long, have to stay within their tolerances.
- That a piece shows its latest replacement, and that a plan is superseded if its piece was remade
  while it was being searched for.
- That older data gets its replacements, targets and superseded proposals, that its approved plans
  take substitutes, and that no new name is blank.
- That the health check follows the database as it's lost and comes back, and that a build which lacks
  the latest migration won't start.
- Signing in, who may manage accounts, that a replaced token can't finish a request that was still
  arriving, and requests that repeat or meet a crash.
- That the built server can be stopped or killed between a plan's steps or during one, and carry on
  with no step lost or done twice.
