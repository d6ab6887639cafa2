# Molds and Masters

This is an HTTP service for a creature workshop, and it keeps its data in Postgres. Technicians record
each sculpture, the molds taken from it and the casts taken from those. When a piece is damaged, the
service searches its surviving relatives for the quickest molding and casting that gives the right
size. A supervisor approves that plan, which reserves what it needs, and technicians carry it out.

## Remake a torn mask
You need `stet`, curl, openssl and an installed Postgres 14 or later. Run these from the project's top
folder, with DATABASE_URL unset. They build the service and start it on a new, empty database.

```sh
stet build
export ADMIN_TOKEN=$(openssl rand -hex 16)
DATA=$(mktemp -d) kit/bin/with-database tmp/main > server.log 2>&1 &
curl -fs --retry 60 --retry-delay 1 --retry-all-errors -w '\n' 127.0.0.1:8080/healthz

api() { curl -sS -w '\n' -H "Authorization: Bearer $ADMIN_TOKEN" -X "$1" "127.0.0.1:8080$2" ${3:+--json} ${3:+"$3"}; }
```

Record two materials, a 300 mm sculpture, a mold from that and a mask from the mold. A plaster mold
gives only one cast here, so it's then worn out. When the mask tears, ask for a plan.

```sh
api POST /materials '{"name":"Plaster","makes":"mold","shrinkage_percent":-0.08,"minutes":600,"uses":1}'
api POST /materials '{"name":"Foam latex","makes":"cast","shrinkage_percent":10,"minutes":240}'
api POST /sculptures '{"name":"Goblin","size_mm":300}'
api POST /pieces/1/molds '{"name":"Goblin mold","material_id":1}'
api POST /pieces/2/casts '{"name":"Goblin mask","material_id":2}'

api PATCH /pieces/3 '{"condition":"damaged"}'
api POST /pieces/3/plans '{"tolerance_percent":0.5}'
```

This plan comes back, on one line. It takes a new plaster mold from the sculpture, which is piece 1, and
then a foam cast from that. It takes 840 minutes, and gives just the size that the mask was.

```json
{"id":1,"status":"proposed","piece_id":3,"material_id":2,"target_mm":270.216,"tolerance_percent":0.500,
 "source_id":1,"size_mm":270.216,"minutes":840,"proposed_by":1,"steps":[
  {"number":1,"material":{"id":1,"name":"Plaster","makes":"mold","shrinkage_percent":-0.080,
   "minutes":600,"uses":1,"in_stock":true},"size_mm":300.240},
  {"number":2,"material":{"id":2,"name":"Foam latex","makes":"cast","shrinkage_percent":10.000,
   "minutes":240,"in_stock":true},"size_mm":270.216}]}
```

Approve the plan, and record each step as it's done. After the second, its status is `completed`. The
last line stops the service.

```sh
api POST /plans/1/approve
api POST /plans/1/steps/1 '{"name":"Second goblin mold"}'
api POST /plans/1/steps/2 '{"name":"Second goblin mask"}'
kill $!
```

## How a remake works
**A piece** is a sculpture, a mold or a cast. Molds are taken from positives, which are sculptures and
casts, and each cast takes one of its mold's uses. A sculpture starts a design. Altering a positive
starts another, and neither design stands in for the other.

**A plan** starts as `proposed`, and reserves nothing. If there's no way to remake the piece, the reply
is 409 `no_plan`. An `approved` plan reserves the piece that its next step is taken from, and it's
`completed` when its last step is recorded. The damaged piece then shows its latest replacement as
`replaced_by_id`. A plan may instead be `canceled`, `superseded` by another for the same piece, or `broken`.

**A clash** says that one material can't be taken from a piece in another. No plan is offered or
approved with a step that meets one.

**A plan breaks** if its reserved piece can no longer serve it, or a new clash meets a step that it has
left. The request that caused this replies with `broken_plan_ids`. The plan shows that request's account
as `broken_by`, the time as `broken_at`, and a `broken_reason` of `damaged`, `lost`, `worn` (too few uses
left) or `clash`. These never change. No other plan has them, nor does one that broke before they were kept.

**A substitute** is another material that a technician used for a step. The step then shows the one
that it replaced as `planned_material_id`, and the later sizes and the plan's totals follow.

NOTES.md has the finer rules.

## Routes
Each route needs a bearer token, and those marked S need a supervisor's. ADMIN_TOKEN signs in as the
first supervisor. A `?` marks an optional field.

| To | Send | With |
|-|-|-|
| Add an account | `POST /accounts` S | `name`, `role` (`technician` or `supervisor`) |
| Replace its token | `POST /accounts/:id/token` S | |
| Add a material | `POST /materials` | `name`, `makes` (`mold` or `cast`), `shrinkage_percent`, `minutes`, and for molds `uses` |
| Change its stock | `PATCH /materials/:id` | `in_stock` |
| Record a clash | `POST /clashes` S | `parent_material_id`, `material_id?`, `reason` |
| Lift it | `POST /clashes/:id/lift` S | |
| Record a sculpture | `POST /sculptures` | `name`, `size_mm` |
| Record a mold or a cast | `POST /pieces/:id/molds` or `/casts` | `name`, `material_id` |
| Alter a positive | `POST /pieces/:id/alterations` | `name`, `size_mm?` |
| Rename a piece, or report on it | `PATCH /pieces/:id` | `name?`, `condition?` (`intact`, `damaged` or `lost`), `uses_left?` |
| Ask for a plan | `POST /pieces/:id/plans` | `tolerance_percent`, `material_id?`, `size_mm?` |
| Approve or cancel it | `POST /plans/:id/approve` or `/cancel` S | |
| Record its next step | `POST /plans/:id/steps/:number` | `name`, and for a substitute `material_id` |
| See a piece or a plan | `GET /pieces/:id`, `GET /plans/:id` | |
| List pieces | `GET /pieces` | `design_id?`, `kind?` and `condition?`, in the query |
| List plans | `GET /plans` | `piece_id?` and `status?`, in the query |
| List the rest | `GET /materials`, `GET /clashes`, `GET /accounts` S | |

A list has up to 100 `items`, and you pass its `next` as `?after=` for more. A refusal has an `error`,
and a 409 has a `code` too.

## Running it for the studio
Set ADMIN_TOKEN, set DATABASE_URL to your own Postgres, and run tmp/main. It serves
http://127.0.0.1:8080, unless you set HOST or PORT. Several copies can share a database.

`GET /healthz` needs no token. It's 503 while the database can't be reached or takes over 1.5 seconds
to answer, and 200 once it's back.

**Before an upgrade, stop any running copies of an earlier build by hand,** since nothing else stops
them. They'd fail any request that breaks a plan, and the older ones would offer plans that meet a clash.
The service migrates the database as it starts, and a build that lacks a migration then refuses to start.

**A write may get 503 when many callers collide.** Nothing was saved, so wait for the seconds in its
`Retry-After` header, plus a little at random, and send it again. After a 503 without that header,
another 5xx or no reply, the write may have been saved. So give each write its own `Idempotency-Key`
header, and retry with the same key and body. Within a day, it's then done only once. A request for a
token ignores the key, so use the token from the last try.

## Where the search gives up
The search never offers a plan that it can't show is the quickest, and replies 422 `search_too_large`
instead. Most searches take a fraction of a second, a hard one takes a few seconds, and one that gives
up can take ten.

- **It gives up if the quickest plan has over 1,000 steps.** That's so even when there's a slower one of
  a few steps, as when 1,500 copies in quick materials would beat one in a material that takes weeks.
- **At a tolerance under 0.1%,** it gives up after weighing two million candidate steps. That's likeliest
  for a large piece with a tolerance under 0.01%. The limit is the same at any tolerance if clashes leave
  over forty materials that each give something different.
- **At 0.1% or more,** it gives up after weighing 22 million, or if it would have to keep over two million
  at once. With twenty materials and thirty clashes, that has only been seen on a remake of a few steps
  where the quickest plan takes over ten weeks, and the quick materials change a size by 0.01% or less.

## What's proved, and what's only tested
`stet prove --thorough` checks the proofs, and `stet test --thorough --scripts` runs the tests.

### Proved
The proofs are about the rules and the search in src/workshop/.

- **Sizes are exact.** Each step's size is the one before less its shrinkage, to the nearest micrometer.
  The sizes that count as within a tolerance are exactly those that are.
- **The check on a plan passes every good plan, and no other.** A good plan starts from a free piece of
  the same design, and alternates molds and positives in materials that are in stock. No step clashes,
  and every piece is from 0.001 mm to 100 m. It ends within the tolerance, in the material that was asked
  for. As it's proposed, its minutes are the sum of its steps', and its size is what they make.
- **The search misses nothing.** If it finds a plan, no good plan of any length is quicker, or as quick
  with fewer steps, and no other piece that suits its steps would end nearer the wanted size. If it says
  that there's no plan, there's no good one. The proofs let it give up, and don't say that it ends or
  never panics.
- **The check on a substitute passes exactly when the plan can carry on.** That's when it's of the step's
  kind, the step isn't the last, no later step would clash, every piece would be in range, and the plan
  would end within its tolerance. The later steps keep their materials, and each size follows from the
  one before.
- **A piece counts as free exactly when it can serve one more plan.** It has to be intact, and either a
  positive that no plan has reserved or a mold with more uses left than reservations. After damage or
  wear, the number of reservations to drop is just the number that it can no longer serve.

The proofs take the records of pieces, materials and clashes as given, and don't cover loading or saving
them. So the rules on overbooking and on altered sculptures also rest on the checks and tests below.

### Checked as it runs
Every plan goes through the check on a plan when it's found, and again when it's approved. Every
substitute goes through its own. The database also checks these at each commit, whoever sent it.

- **Pieces.** None is booked for more plans than it can serve. A mold or a cast comes from an intact
  parent, alternates with it, shares its design and follows from its size.
- **Plans.** A plan keeps the design and ends within its tolerance. Its steps alternate, follow in size,
  end in its size and material, and add up to its minutes. An approved plan has no clashing step left.
  In a race, that relies on both transactions being serializable, as the service's are.
- **Progress.** A status only moves forward, and an approval names a supervisor. A plan reserves just
  what it needs next, and each step's piece is in its material and taken from the piece before. A
  completed plan has no step left and leaves no proposal waiting, and only a remade piece's proposals are
  superseded. A plan that breaks says who broke it, when and why.
- **History.** No piece or plan is deleted, and a piece's lineage, size and alteration are final. A
  material changes only its stock, and a clash is only lifted. A plan's terms change only by a substitute,
  which is saved with its step, names what it replaced and isn't at the last step.
- **Accounts.** The admin has no stored token.

Most of these look at a row as it's written, so they don't go back over older ones. Only the service is
meant to write to the database. Another program could cast from a mold without taking one of its uses,
even a worn-out one, or delete a clash.

### Only tested
- **The search usually answers without giving up.** It's compared with trying every sequence of up to six
  steps, and with a forward search for longer plans, both with and without clashes. It also has to remake
  1,100 drawn pieces of up to six steps, with up to twenty materials and thirty clashes. In 600 of those, a
  slow material stands among quick ones, and the plan may be of any length.
- **Each request gets the right reply, and saves the right rows.** Random requests, one at a time and
  three at once, are compared with a plain model. That covers counting uses and reservations, giving an
  altered piece a new design, choosing which plans break and what they show, a plan's steps and minutes
  after a substitute, replacements and superseded proposals.
- **Sizes don't drift.** Choosing the wanted size isn't proved, so drawn chains of eight remakes have to
  stay within their tolerances of the first size, or of the last that was named.
- **Races do no harm.** Approvals, steps, substitutes and clashes compete on one copy of the server and
  on two. No mold may be overbooked, no leftover proposal approved, and no clashing step left to do.
- **Work survives a failure.** Requests are repeated or meet a crash, and the built server is stopped and
  killed during a plan, with no step lost or done twice. The health check follows the database as it's
  lost and comes back.
- **Upgrades keep earlier data working,** and a build that lacks the latest migration won't start.
- **Only the right people get in.** The tests cover signing in, roles, and a token that's replaced while
  its request is still arriving.
