# Notes

## Open questions
- **What is the tolerance measured against?** We compare the finished piece with the size that the
  damaged one had, since a foam mask is meant to be smaller than its sculpture. A request may name
  another size. The pieces made along the way may be any size.
- **Does every material work with every other?** We assume so, and that any intact positive can be
  molded without harm. The supervisor is the one who knows better.
- **Is a spare an answer?** We assume not, since it may be in use. A plan always makes a new piece.

## Rules that must always hold
1. Every plan alternates molds and positive forms.
2. What a plan makes is the right size, within the tolerance that I asked for.
3. A mold is never booked for more casts than it has left.
4. A piece descended from an altered sculpture never stands in for the earlier design.
5. Only a supervisor approves a plan, and nobody else's work takes what was reserved for it.
6. I'm offered the quickest plan, and I'm never told that there's none when there is one.
