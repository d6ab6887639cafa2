# Notes

## Rules that must always hold
1. Every plan alternates molds and positive forms.
2. What a plan makes is the right size, within the tolerance that I asked for.
3. A mold is never booked for more casts than it has left.
4. A piece descended from an altered sculpture never stands in for the earlier design.
5. Only a supervisor approves a plan, and nobody else's work takes what was reserved for it.
6. I'm offered the quickest plan that has no clashing step, and I'm never told that there's none when
   there is one.
7. Once a token has been replaced, it can't change anything.
8. However often a piece is remade, each remake is within its tolerance of the first piece's size, or
   of the last size that was named along that chain.
9. A proposal that was waiting when its piece's remake was completed is never approved.
10. An approved plan never has a clashing step left to do, even when the clash and the approval arrive
    together.
11. A recorded step shows the material and size of the piece that it made.
12. A plan's size is its last step's, and its minutes are the sum of its steps'.
13. Every plan that breaks shows who broke it, when and why.

## Other rules
Decided by the owner
- An approved plan keeps its reservation when its piece is repaired, since a patch is often a stopgap.
- All supervisors are trusted alike. One can get a token for any account but the admin's, and so
  approve a plan in another's name. An account can't be removed, only given a new token.
- A spare isn't a plan. A plan always makes a new piece.
- Materials work with each other unless a clash says otherwise. Their names are compared exactly, so
  "PL" and "pl " differ.
- The search may give up if it says so. It never offers a plan that it can't show is the quickest.
  It shouldn't give up on a remake of a few steps at a tolerance of 0.1% or more, with twenty materials
  and thirty clashes. That goes for large pieces, whichever relatives survive, and where a slow material
  that shrinks or expands a lot stands among quick ones that hardly do. It may take a few seconds.
- If the quickest plan has over 1,000 steps, the search gives up, even when there's a slower short one.
  The other limits that README.md gives for the search are accepted too.
- A chain of remakes that had already drifted keeps its saved targets, even in a proposal that's still
  waiting. To bring it back to its first size, give `size_mm` once.
- A write may get 503 when many callers collide. README.md says what to do then.
- A substitute that would miss the tolerance, or clash with the next step, is refused. Ending a plan
  over that is a supervisor's call.
- A substitute that clashes with the piece that it was taken from is accepted, like a piece that's
  recorded by hand.
- Only the service writes to its database, so the database needn't count a mold's casts or stop a
  clash being deleted.

Sizes and materials
- A size is one reference length, from 0.001 mm to 100 m. Only a sculpture's is entered. Every other
  follows from its parent's and its material's shrinkage, rounded to the micrometer at each step.
- Shrinkage is from -100% to under 100%, with up to three decimals. A negative one expands.
- A tolerance is from 0 to 100% of the wanted size, either way, and includes its ends.
- A material's `minutes` is the whole time to make one piece, whatever its size. Steps don't overlap.
- Only a material's stock changes. One that's out of stock is left out of new plans and stops an
  approval, but pieces and approved steps can still be recorded in it.
- Two materials in stock can't have both the same name and the same `makes`.

Pieces
- Nothing is deleted. A piece that was entered by mistake is marked lost.
- Nothing is taken from a piece that's damaged, lost, altered or worn out, so enter history in order.
- An alteration is final. The reworked sculpture or cast gets a new id and design, and what was taken
  from it earlier keeps the old design. Neither design stands in for the other.
- A mold, a lost piece or a reserved piece can't be altered.

Plans
- Only a piece that's damaged, lost, altered or worn out is remade. A mold is remade as a mold and a
  positive as a cast, by default in its own material. A sculpture has none, so one has to be named.
- The piece that a plan's last step makes is a replacement. Unless a request names a size, the wanted
  size is the `target_mm` of the plan that made a replacement, and any other piece's own size. What's
  taken from a replacement follows from its own size. Pieces made along the way may be any size.
- Of equally quick plans, one with the fewest steps is chosen. If several pieces suit those steps,
  it starts from the one that ends nearest the wanted size.
- A proposal reserves nothing. It's refused at approval if it no longer works, or if its piece has
  been repaired. A piece has one approved plan at a time.
- An approved plan reserves the piece that its next step is taken from: one use of a mold, or the
  whole of a positive. Reserved pieces and uses are left out of searches, and refused to other work.
- Damage, loss and wear can always be recorded. Plans that the piece can no longer serve become
  `broken`, the latest approved first, and stay so even if it's repaired.
- If one request reports both wear and damage or loss, the `broken_reason` is the condition.
- Pieces that a plan has made stay in the workshop if it's canceled or broken. The damaged piece
  keeps its condition when its remake is completed, and shows `replaced_by_id`, the replacement from
  its most recently completed plan.
- When a plan is completed, every other proposal for its piece becomes `superseded`. That's final, and
  reserves nothing. A new plan for the piece can still be asked for and approved.
- A plan that was still being searched for at that moment is saved as `superseded`, as its 201 shows.
- In data from before that status, every proposal for a piece with a completed plan is superseded. A
  plan that was already approved stays so.
- A supervisor may do all that a technician does, and may approve their own proposal.

Substitutes
- Whoever records a step may name another material of the same kind, in stock or not, with no second
  approval. That can be done at any step but the last, and at several steps of a plan.
- The step then shows that material and its piece's size, and the material that was replaced as
  `planned_material_id`. Later steps keep their materials, and their sizes follow from the new piece.
  The plan's `size_mm` and `minutes` follow from its steps, and its `target_mm` stays.
- A refused step changes nothing. After `wrong_status` and `out_of_order`, the refusals are, in order:
  - 400 with `field` `material_id`, for an unknown material or one of the wrong kind.
  - 409 `wrong_material`, at the last step.
  - 409 `clash` and a clash's reason, if the next step would clash with the substitute.
  - 409 `wrong_size`, if the plan would end outside its tolerance, or any of its pieces would be
    under 0.001 mm or over 100 m. That goes by the later steps as they stand, even if a second
    substitute could make up for the first.

Clashes
- A clash says that a piece in one material can't be taken from a piece in another. It goes one way,
  and holds whether or not either is in stock. One is a mold material, and the other a casting material.
- If its `material_id` is left out or null, nothing can be taken from the parent material, even in one
  that's added later. Such a clash may stand beside particular ones, but no two in force are the same.
- Its `reason` has 1 to 200 characters and isn't blank, like a piece's name.
- Lifting a clash is final, and leaves the others standing. It stays listed, and may be recorded anew.
- A step clashes if a clash in force covers its material and that of the piece that it's taken from. A
  sculpture has no material, even one reworked from a cast, so nothing clashes with it.
- A proposal with a clashing step is refused with 409 `clash` and a clash's reason, and stays
  `proposed`. That comes after `already_planned` and `not_damaged`, and before any refusal about its
  source or stock.
- Recording a clash breaks each approved plan that has a clashing step still to do, and frees its
  reservation. It stays `broken` if the clash is lifted. Steps that are already recorded don't count.
- A clash never refuses a mold or a cast that's recorded by hand, which can be a source like any other.

Accounts
- A new account's name has 1 to 100 characters, and isn't blank. One that's already saved goes on
  working, whatever its name.
