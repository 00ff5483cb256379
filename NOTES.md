# Notes

## Open questions about the spec
SPEC.md is a short brief. These are the choices that its owner is most likely to want changed.

- **How much of an overpaid person's future royalties may be taken?** Half, unless the case gives
  another rate. Nobody is asked for cash, and no interest is charged.
- **Who is repaid first?** Nobody. A case is settled as one pool, in proportion to what each person
  or held fund is still owed. So unrelated corrections belong in separate cases.
- **What about a statement whose period spans a change of ownership?** A statement has one date, and
  all of it follows the ownership on that date. Whoever supplies it has to divide it first.
- **Is a sample's share inside the whole, or taken off the top?** Inside. A song that gives 20% to
  the song that it samples has 80% left for its own writers.
- **Should bad *old* ownership be refused too?** It is, since it can't say what was paid. Leave it
  out, and list the actual payments on the statements.

## Rules that must always hold
1. A correction only moves money. For each song, the corrections sum to zero cents across all
   recipients and held funds.
2. For each song, I'm due what the corrected chain of samples, publishers and territories gives me,
   to within a cent, however small the statements are. If my income didn't change, I owe nothing.
3. A disputed share is held, and reaches nobody. The undisputed shares keep paying.
4. Ownership that loops, or doesn't total one whole, is refused before any money is reassigned.
5. I never repay more than I was overpaid, or more of my royalties than the recoupment rate. If I
   wasn't overpaid, nothing is taken from me.
6. Every cent that's taken back goes to someone who is owed it, and nobody gets more than that.
