# Notes

## Rules that must always hold
1. Every plan alternates molds and positive forms.
2. What a plan makes is within the tolerance that I asked for. However often a piece is remade, that's
   measured from the first piece's size, or from the last size that was named along that chain.
3. A mold is never booked for more casts than it has left.
4. A piece descended from an altered sculpture never stands in for the earlier design.
5. Only a supervisor approves a plan, and nobody else's work takes what was reserved for it.
6. I'm offered the quickest plan that has no clashing step, and I'm never told that there's none when
   there is one.
7. Once a token has been replaced, it can't change anything.
8. A proposal that was waiting when its piece's remake was completed is never approved.
9. An approved plan never has a clashing step left to do, even when the clash and the approval arrive
   together.
10. A recorded step shows the material and size of the piece that it made.
11. A plan's size is its last step's, and its minutes are the sum of its steps'.
12. Every plan that breaks shows who broke it, when and why.

## Other rules
A † marks what the owner decided.

Sizes and materials
- A size is one reference length, from 0.001 mm to 100 m. Only a sculpture's is entered.
- Shrinkage is from -100% to under 100%, with up to three decimals. A negative one expands.
- A tolerance is from 0 to 100% of the wanted size, either way, and includes its ends.
- A material's `minutes` is the whole time to make one piece, whatever its size. Steps don't overlap.
- A material that's out of stock is left out of new plans and stops an approval, but pieces and approved
  steps can still be recorded in it.
- Two materials in stock can't have both the same name and the same `makes`. Names are compared exactly,
  so "PL" and "pl " differ.†
- A material's or a piece's name, or a clash's reason, has 1 to 200 characters. A new account's name has
  1 to 100. None may be blank.

Pieces
- Nothing is deleted, so a piece that was entered by mistake is marked lost.
- Nothing is taken from a piece that's damaged, lost, altered or worn out, so enter history in order.
- An altered sculpture or cast gets a new id along with its new design, and what was taken from it
  earlier keeps the old design. A mold, a lost piece or a reserved piece can't be altered.
- Damage, loss and wear can always be recorded. Plans that the piece can no longer serve break, the latest
  approved first, and stay broken even if it's repaired. If one request reports both wear and damage or
  loss, the `broken_reason` is the condition.

Plans
- Only a piece that's damaged, lost, altered or worn out is remade. A mold is remade as a mold and a
  positive as a cast, by default in its own material. A sculpture has none, so one has to be named.
- A plan always makes a new piece, so a spare isn't a plan.†
- The wanted size is the request's `size_mm`. Without that, a replacement, which is what a plan's last
  step made, is wanted at that plan's `target_mm`, even if it had drifted before rule 2 was kept.† Any other
  piece is wanted at its own size. Pieces made along the way may be any size, and what's taken from a
  replacement follows from its real size.
- The search shouldn't give up on a remake of a few steps at a tolerance of 0.1% or more, with twenty
  materials and thirty clashes, though it may take a few seconds. That goes for large pieces, whichever
  relatives survive, and where a slow material that changes a size a lot stands among quick ones that
  hardly do. The limits that README.md gives, including the one of 1,000 steps, are accepted exceptions.†
- A proposal is refused at approval if it no longer works, or if its piece has been repaired. A piece has
  one approved plan at a time.
- A reservation is of one use of a mold, or the whole of a positive, which is left out of searches and
  refused to other work. It's kept when the plan's damaged piece is repaired, since a patch is often a
  stopgap.†
- Pieces that a plan has made stay in the workshop if it's canceled or broken. The damaged piece keeps its
  condition when its remake is completed.
- When a plan is completed, every other proposal for its piece is superseded for good. So is one that was
  still being searched for, as its 201 shows, and one for a remade piece in data from before that status.
  A new plan for the piece can still be asked for and approved.

Substitutes
- Whoever records a step may name a substitute, in stock or not, with no second approval, at any number
  of a plan's steps. The plan's `target_mm` stays. It may clash with the piece that it was taken from, like
  a piece that's recorded by hand.†
- A refused step changes nothing, since ending a plan over it is a supervisor's call.† After
  `wrong_status` and `out_of_order`, a substitute's refusals are, in order:
  - 400 with `field` `material_id`, for an unknown material or one of the wrong kind.
  - 409 `wrong_material`, at the last step.
  - 409 `clash` and a clash's reason, if the next step would clash with the substitute.
  - 409 `wrong_size`, if the plan would end outside its tolerance, or any of its pieces would be out of
    range. That goes by the later steps as they stand, even if a second substitute could make up for it.

Clashes
- A clash is between a mold material and a casting material. It goes one way, and holds whether or not
  either is in stock. Materials work with each other unless a clash says otherwise.†
- If its `material_id` is left out or null, nothing can be taken from the parent material, even in one
  that's added later. Such a clash may stand beside particular ones, but no two in force are the same.
- Lifting a clash is final, and leaves the others standing and its plans broken. It stays listed, and may
  be recorded anew.
- A sculpture has no material, even one reworked from a cast, so nothing clashes with it.
- A proposal with a clashing step is refused with 409 `clash` and a clash's reason, and stays `proposed`.
  That comes after `already_planned` and `not_damaged`, and before any refusal about its source or stock.
- A clash never refuses a mold or a cast that's recorded by hand, which can be a source like any other.

Accounts
- A supervisor may do all that a technician does, and may approve their own proposal.
- All supervisors are trusted alike. One can get a token for any account but the admin's, and so approve
  a plan in another's name. An account can't be removed, only given a new token.† The admin's is replaced
  by changing ADMIN_TOKEN.
