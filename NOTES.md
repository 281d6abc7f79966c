# Notes

## Open questions
- SPEC.md says that the check passes "if some assignment satisfies all the expectations". That's
  read as also leaving no side effect. If every such assignment leaves one, the check fails with
  side effects, and no expectation is called unmet.
- Does "one new row" forbid a second one that an allowance covers? Here it doesn't. An expectation
  claims exactly its number of changes, and the rest are judged like any others.

## Rules that must always hold
1. No change slips by. Each is claimed by one expectation, covered by an allowance or reported.
2. One change never satisfies two expectations, or both ends of a link.
3. If the changes can be shared out so that my check passes, it passes.
4. The order in which I declare expectations and allowances never changes the answer.
5. A rise of three means exactly three, however large the numbers are.
6. Forgetting a field's accessor doesn't hide damage to that field.
