# Notes

## Open questions
- Should `trusts_accessors()` alone clear the line about hidden fields, when a row with a private
  record moves to another case and no accessor sees that record change? Here it doesn't, since a move
  must never hide damage that staying would have shown. The cost is that `open(Private)` to
  `closed(Private)`, with nothing else changed, passes only if the type is opened or the record allowed.

## Rules that must always hold
1. No change slips by. Each is claimed by one expectation, covered by an allowance or reported.
2. One change never satisfies two expectations, totals included, or both ends of a link.
3. If the changes can be shared out so that my check passes, it passes.
4. The order of my declarations never changes the answer.
5. A rise of three means exactly three, however large the numbers are.
6. If a row differs in a field that I neither expected nor allowed, my check fails, whether its
   fields are private or public, unless I declared that my accessors cover it. README.md gives the
   limits of what can be seen.
7. Declaring that my accessors cover the row never excuses a difference that the package can see
   field by field, or one that it sees in a private record where no accessor of its parts saw a
   change.
8. A report never cuts a key or a value short, and nor does the message about a duplicate key.
9. A total never passes by leaving out an amount that it selects. Each is counted in it exactly once,
   or claimed by another expectation. Its sum is exact, however large it gets.
10. An allowance never covers more changes than its limit.
11. A move to another case never hides damage to a named field that the row has both before and after.

## Other rules
- The search has no limit of its own, since a check that can pass must pass.
- If every assignment that meets all the expectations leaves a side effect, the check fails with
  side effects, and no expectation is called unmet.
- An expectation that isn't a total is called unmet only if it can't be met together with the others
  of those that are met. Where two compete, the one with more candidates is blamed, and after that the
  one whose label sorts later. If their labels and counts are the same too, it's the one whose fields'
  names sort later.
- An expectation that isn't a total finds as many as it would if the check had no totals, even when
  it's unmet. A total is blamed if it can't be met beside those finds and the totals that are met.
  Between two totals, the candidates are the selected changes that have amounts, and the count is the
  number.
- An unmet expectation still claims as many changes, or whole linked groups, as it can, so those
  aren't listed as side effects. Half of a link is never claimed. A total doesn't count what it takes.
- An unmet total claims each group that adds up, and nothing of one that's off. A change that nothing
  claims is in the sum shown for every total that selects it.
- Given what each expectation found, a report lists as few side effects as possible. For a total,
  that's given whether it's met. After that, it leaves as few of a total's groups off as it can.
- A limit never changes how many an expectation finds, or whether a total is met. It can change which
  changes they claim, since they take those that leave the fewest side effects.
- Limits that select the same change share their changes out, so they add up. Two allowances of 2 on
  one selection cover 4.
- A change counts toward one limit at most, and toward none if it's claimed, or allowed without a
  limit. Of those that are left, each in the report's order is covered if it can be together with the
  earlier ones that are. A limit of 0 covers nothing, and forbids nothing.
- A total's groups are told apart by `==`, so two that print alike are still two.
- A link's test may be called with the same change at two ends, though no such group is claimed.
- `times: 0` is always met. It doesn't forbid a change that an allowance covers.
- Two numbers that didn't move aren't "opposite", since there's no change to claim. A record that's
  worth 0 is nothing's opposite either, but it has an amount, and it's all that `by(0)` selects.
- A record has an amount only in the selection that gave it one, and in those narrowed from that. A
  total counts it if any of its selections gives it one. A record that's worth none has no amount.
- An added or removed record is one change, and its fields aren't changes. A changed key is a
  removal and an addition.
- If a field has a different type in each of two cases, it goes by its value. Whole numbers and Decimals
  that are equal are the same, and so are a value and an optional of it, and records with the same
  fields. A text is never the same as a number, and a record with other fields is a change to all of it.
- A field that's left out with `skip` is seen only by an accessor, even if the row's `==` sees it.
  Its module chose that.
- A row that's a collection is compared as a whole, so it gets the line about hidden fields. A float,
  a Decimal, a Bool, a Char, a time or a variant whose cases hold nothing has no parts, and doesn't.
- A record with private fields is still a hidden row inside a Box, a Frozen, a refined or distinct
  type, an optional, or a case whose one unnamed value it is. As a field of a visible row, it's one
  field, so an accessor with that field's name stands for all of it, if its `==` sees the change.
- With trust, an accessor for a part of a field's collection excuses items that come or go, records
  included, and changes to items that are single values or private records. A text isn't a
  collection, so "note.size" never excuses the note.
- Trust doesn't excuse a public field of a collection's item, so "lines.size" doesn't excuse a changed
  price.
- Trust pairs a Map's items by key. It pairs a sequence's by position, unless items only came, or
  only went.
- A visible row gets the line about hidden fields if an accessor sees a change that matches no field
  that differs, and the row holds a private record that its own `==` calls unchanged.
  That includes an accessor for a computed value, since the package can't tell what it read.
- A number that becomes none, or stops being none, has changed, but has no amount.
- A NaN that stays NaN hasn't changed, except behind private fields, where `==` decides. The order
  of a Map's or a Set's entries isn't a change.
- A List, an array, a Deque or a Map is one field, and its items are compared as rows are.
- Where a recursive field gets one line for over ten differences, the innermost such fields come first,
  and each then counts as one difference in the field that holds it.
- In a printed text, a quote, a backslash and a line break are `\"`, `\\` and `\n`. Each byte of any
  other character that's unsafe to print is `\xhh`.
- Inside a value that holds a text or a record of over 1,000 bytes, a Char is in single quotes, and a
  type with a `text` of its own has none.
- Watching both a field and a part of it panics, even if it didn't change.
- So do these mistakes in a test: two accessors with one name; a selection from another check; a link
  with no ends; a total with no selections, or whose selections give a record two different amounts;
  a negative limit; `worth` on a change to a field; and `amount()` of a change that has none, or whose
  amount doesn't fit an i128. The package's own conditions have no such limit.
- Another check's selection is recognized by its rows alone. It's accepted if this check has each of
  its changes in the same position, with rows that it can't tell apart, as a copy of a check does.
