# Notes

## Rules that must always hold
1. No change slips by, and none counts twice. Each is claimed by one expectation, covered by an
   allowance or reported. It never satisfies two expectations, totals included, or both ends of a link.
2. If the changes can be shared out so that my check passes, it passes.
3. The order of my declarations never changes the answer.
4. Amounts are exact, however large they get. A rise of three means exactly three, and a total's sum
   is exact too.
5. If a row differs in a field that I neither expected nor allowed, my check fails, whether its
   fields are private or public, unless I declared that my accessors cover it. That declaration never
   excuses a difference that the package can see field by field, or one that it sees in a private
   record where no accessor of its parts saw a change. README.md gives the limits of what can be seen.
6. A move to another case never hides damage to a named field that the row has both before and after.
   So trust alone doesn't clear the line about hidden fields after a move.
7. A total never passes by leaving out an amount that it selects. Each is counted in it exactly once,
   or claimed by another expectation.
8. An allowance never covers more changes than its limit.
9. A report never cuts a key or a value short, and nor does the message about a duplicate key.

## Other rules

### Blame
- An expectation that isn't a total is called unmet only if it can't be met together with the others
  of those that are met. A total is called unmet only if it can't be met beside what those found and
  the totals that are met. So if every way to meet them all leaves a side effect, the check fails with
  side effects, and nothing is unmet.
- Where two compete, the one with more candidates is blamed, and after that the one whose label sorts
  later. If their labels and counts are the same too, it's the one whose fields' names sort later.
  A total's candidates are its selected changes that have amounts, and its count is its number.
- An unmet expectation still claims as many changes, or whole linked groups, as it can, so those
  aren't side effects, and no total counts them. Half of a link is never claimed. A change that nothing
  claims is in the sum shown for every total that selects it.
- Given what each expectation found, and which totals are met, a report lists as few side effects as
  possible. After that, it leaves as few of a total's groups off as it can. So a limit can change which
  changes are claimed, but never how many an expectation finds, or whether a total is met.
- Where limits overlap, each change that's left is covered, in the report's order, if it can be
  together with the earlier ones that are.

### Expectations and amounts
- `times: 0` is always met. It doesn't forbid a change that an allowance covers.
- A link's test may be called with the same change at two ends, though no such group is claimed.
- An amount of 0 is nothing's opposite. A number that didn't move is no change at all, so a record
  that's worth 0 is all that `by(0)` selects.
- A record has an amount only in the selection that gave it a worth, and in those narrowed from that.
  A total counts it if any of its selections gives it one.
- A worth of none is no amount. Nor does a number have one if it stops being none, though it has changed.
- A total's groups are told apart by `==`, so two that print alike are still two.

### Comparing rows
- A changed key is a removal and an addition.
- A float, a Decimal, a Bool, a Char, a Duration, a Moment and a MonotonicTime are single values, with
  no parts. A Date isn't, since it has three public fields, and nor is a Timestamp, whose fields are
  private.
- A record with private fields is still a hidden row inside a Box, a Frozen, a refined or distinct
  type, an optional, or a case whose one unnamed value it is.
- If a visible row holds a private record that its own `==` calls unchanged, any change that an accessor
  sees and that matches no differing field brings the line about hidden fields. That includes a change
  to a computed value, since the package can't tell what the accessor read.
- A List, an array, a Deque or a Map is one field, and its items are compared as rows are. The order of
  a Map's or a Set's entries isn't a change.
- A NaN that stays NaN hasn't changed, except behind private fields, where `==` decides.
- With trust, an accessor for a part of a field's collection excuses items that come or go, records
  included, and changes to items that are single values. A Map's items are paired by key. A text isn't
  a collection, so "note.size" never excuses the note.
- If a field has a different type in each of two cases, it goes by its value. Whole numbers and Decimals
  that are equal are the same, and so are a value and an optional of it, and records with the same
  fields. A text is never the same as a number, and a record with other fields is a change to all of it.
- Where a recursive field gets one line for over ten differences, the innermost such fields come first,
  and each then counts as one difference in the field that holds it.

### Printing
- In a printed text, a quote, a backslash and a line break are `\"`, `\\` and `\n`. Each byte of any
  other character that's unsafe to print is `\xhh`.
- Inside a value that holds a text or a record of over 1,000 bytes, a Char is in single quotes, and a
  type with a `text` of its own has none.

### Mistakes in a test
- Two accessors with one name panic. So do those for a field and a part of it, even if nothing changed.
- These panic too: a link with no ends, a total with no selections, a negative limit, `worth` on a
  change to a field, and `amount()` of a change that has none.
- Only `amount()` needs an amount to fit an i128. The package's own conditions have no such limit.
- Another check's selection is accepted if this check has each of its changes in the same position,
  with rows that it can't tell apart, as a copy of a check does.
