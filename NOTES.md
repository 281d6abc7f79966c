# Notes

## Open questions
- SPEC.md says that the check passes "if some assignment satisfies all the expectations". That's
  read as also leaving no side effect. If every such assignment leaves one, the check fails with
  side effects, and no expectation is called unmet.
- Does "one new row" forbid a second one that an allowance covers? Here it doesn't. An expectation
  claims exactly its number of changes, and the rest are judged like any others.

## Rules that must always hold
1. No change slips by. Each is claimed by one expectation, covered by an allowance or reported.
2. One change never satisfies two expectations, or both ends of a link.
3. If the changes can be shared out so that my check passes, it passes.
4. The order of my declarations never changes the answer.
5. A rise of three means exactly three, however large the numbers are.
6. If a row differs in a field that I neither expected nor allowed, my check fails, whether its
   fields are private or public, unless I declared that my accessors cover it.

## Other rules
- An expectation is called unmet only if it can't be met together with those that are met. Where two
  compete, the one with more candidates is blamed, and after that the one whose label sorts later.
  If their labels and counts are the same too, it's the one whose fields' names sort later.
- An unmet expectation still claims as many changes, or whole linked groups, as it can, so those
  aren't listed as side effects. Half of a link is never claimed.
- Given what each expectation found, a report lists as few side effects as possible.
- `times: 0` is always met. It doesn't forbid a change that an allowance covers.
- Two numbers that didn't move aren't "opposite", and `by(0)` selects nothing, since there's no
  change to claim.
- An added or removed record is one change, and its fields aren't changes. A changed key is a
  removal and an addition.
- A number that becomes none, or stops being none, has changed, but has no amount.
- A NaN that stays NaN hasn't changed, except in an array or behind private fields, where `==`
  decides. The order of a Map's or a Set's entries isn't a change.
- These mistakes in a test panic: two accessors with one name, a selection of changes that this check
  hasn't seen, a link with no ends, and `amount()` of a change that has none.
