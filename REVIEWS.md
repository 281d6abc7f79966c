# Reviews

## 2027-01-08, at 2ac8f83
I found three bugs, and tried these through callers that aren't committed:
- 200,000 checks of 13 to 20 changes, built from a known sharing, with expectations, opposites, totals,
  groups and limits. All passed. With one amount then spoiled, none panicked, and shuffling the
  declarations changed no line.
- About 2,000 checks of 100,000 changes, with loose, exact and short limits, beside broad expectations,
  a link or a total. Only some of those with a total were slow.
- Rows that are variants, optionals, Maps and trees, and long texts with a wide character where a log
  would cut them. No text was cut.

### 1. A check passes although a row's fields were damaged as it moved to another case
```stet
type Order = pending(amount: Int, owner: Text) | paid(amount: Int, owner: Text)

var check = Check(
  Map.of_pairs([(1, Order.pending(100, "ann"))]),
  Map.of_pairs([(1, Order.paid(0, "thief"))]),
)
check.expects("is paid", check.field("(case)", order => order is :paid(_, _)))
```
**Right:** it fails, for `amount` and `owner`. README.md says that the move is a change to the field
`"(case)"`, and that a field with no accessor is still compared. Rule 6 in NOTES.md says the same, and
README.md doesn't have this among the limits of what can be seen. The package does treat these as
separate fields: it reports both if the order stays pending, and it accepts an accessor for `"amount"`
beside `"(case)"`, and then reports `amount 100 -> 0 (-100)`.

**It did:** `only the expected things changed`. It also passes if the accessor returns the whole order,
or if the cases are `open(Account) | closed(Account)` and the account is emptied. tests/rows.tests has
`held(5)` to `owed(3)` passing on purpose, but those values have no field's name.

### 2. An allowance that covers nothing keeps a check of 400 changes busy for minutes
```stet
keys = List.filled_by(400, key => key)
after = Map.of(keys, key => (key, if key == 0 { -3 } else { 1 }))
var check = Check(Map.of(keys, key => (key, 0)), after)
n = check.number("n", row => row)
check.expects_total("payroll", [n.at(0), n.at(1), n.at(2), n.at(3)], 0)
check.expects("rises", n.rose(), times: 200)
check.allows(n.rose().matching(change => change.key % 2 == 0), limit: 98)
check.allows(n.rose().matching(change => change.key % 2 == 1), limit: 97)
check.allows(n.fell(), limit: 1)
```
**Right:** nothing unmet and one side effect, at once. There's one rise too many, and the only fall is
the payroll's. The ticket asks for a few seconds at most on 100,000 changes. README.md warns of links or
totals that have a choice, but there's no link, and this total adds up only with all four changes.

**It did:** no answer in 100 s. Without the last line, it gives the right answer in under 0.01 s, and
with a limit of 98 for 97 it passes as quickly. So the check hangs just when it has something to report.
These gave no answer in 5 minutes:
- 1,000 keys, 500 rises expected, and limits of 248 and 247.
- 100,000 keys, 10 rises expected, and limits of 49,993 and 49,992. That takes 0.5 s without the last line.

### 3. With `trusts_accessors()`, one row that holds a tree 30 deep takes seven minutes
```stet
data Comment { text: Text, likes: Int = 0, replies: List<Comment> = [] }
data Post { id: Int, comments: List<Comment> }
```
There's one post, with a thread of 30 comments, each the only reply to the one before. The last one's
`likes` goes from 0 to 1. The check is `Check.of_lists` by id, and declares just `trusts_accessors()`.

**Right:** `side effect: 1: comments changed, unseen by any accessor`, at once. It's one change in 30
small records, with nothing to share out, and takes 0.002 s without the declaration.

**It did:** gave that line after 422 s. Each level doubles the time: 0.3 s for 20, 5.5 s for 24 and 23 s
for 26. It's as slow with an accessor for `"comments.replies.size"` that sees a new reply at the end.

### For the owner to decide
README.md or NOTES.md allows each of these. I tried them, and they could hurt a user.
- **With trust, one entry of a Map excuses the others.** A row's `balances` go from EUR 5 and USD 100 to
  EUR 8 and USD 0. A check that expects only `"balances.EUR"` to rise by 3 passes.
- **An accessor that returns part of a field excuses all of it.** Allowing
  `check.number("owner", row => row.owner.size)` lets "ann" become "annie".
- **A total ignores a new record if `worth` is forgotten,** although the record was handed to it. Books of
  0 over `[balance, check.added()]` pass when an allowed new account holds 1,000. It could panic instead.
- **A broad expectation can take the error out of a total.** With moves of -3, +3 and +1,000, books of 0
  pass beside `expects("a rise", balance.rose())`.
- **Limits add up,** which is the open question in NOTES.md. With removals limited to 3 and also to 1,
  four pass. Someone who adds a tighter limit to a shared helper's check has loosened it.
- **Checks that should pass can be slow too, where a total has a rival with a choice.** Take 50,000
  transfers of 1 to 100 in ten currencies, with books of 0 for each currency and any 25,000 transfers
  expected. That gave no answer in 100 s, with no limit at all. With 500 transfers, any 250 expected, a
  total of 0 over two of them, and two limits that just fit the rest, it took 6 s.

## 2027-01-08, a second review, at 664c4a1
The code is the same as above, so those three bugs are still open. I found two more, both about time,
and no new wrong answer. I tried these through callers that aren't committed:
- Checks with thousands of expectations that fail together, with no total or limit.
- About 25 checks of 100,000 changes, right and wrong, with named or broad links, totals and groups.
- The package added to another project, with opened and readonly rows from another module, and rows that
  are a Date, a Timestamp, a Uuid or a big.Integer.
- Rows that hold a recursive variant, or share a large Frozen value.
- Printing collections of 200,000 items, values 300 deep, and times to the microsecond. Nothing was cut.

### 1. One broad expectation makes a failing check take minutes, with no link, total or limit
Each of 20,000 orders should gain two lines, and the action adds only one. A row is its order's number.
```stet
lines = Map.of_pairs(List.filled_by(20_001, key => (key, key)))
var check = Check(Map<Int, Int>(), lines)
added = check.added()
for order in 0..20_000 {
  check.expects("order {order}", added.now(row => row == order), times: 2)
}
check.expects("one more line", added)
```
**Right:** each order is unmet, with `found 1 of 2`, and there's no side effect, within seconds. Each
order has one candidate, and one line is left for the last expectation. README.md warns only of links
and totals.

**It did:** gave that answer after 229 s, and took 12 s for 5,000 orders. Without the last line it takes
2.5 s. If the action does add two lines to each order, the check passes in 5 s. Nearly all of those
shorter times go on `.now(…)`. So one mistake that the action makes in every record stalls the test.
Links that name their records are slowed too: 2,000 that each lose a change to a named expectation took
0.02 s, and 3.4 s beside one broad expectation.

### 2. One watched change to a linked history of 8,000 entries takes five minutes
```stet
type History = start | entry(amount: Int, earlier: History)
data Account { history: History }

var history = History.start
for amount in 0..8000 { history = :entry(amount, history) }
var check = Check(
  Map.of_pairs([(1, Account { history })]),
  Map.of_pairs([(1, Account { history: :entry(8000, history) })]),
)
check.expects("logged", check.field("history", account => account.history))
```
**Right:** it passes, at once. It's one change to one watched field, in a row that prints as 100 KB.
Building the rows, comparing them with `==` and printing one takes 0.002 s. Unlike bug 3 above, this
needs no `trusts_accessors()`.

**It did:** passed after 323 s. It took 0.4 s for 1,000 entries, 3 s for 2,000 and 33 s for 4,000.

A recursive field with no accessor also takes a great deal of memory, even if its record is allowed. Take
one row that holds a balanced `type Tree = leaf | node(left: Tree, value: Int, right: Tree)` of 5,000
nodes, add 1 to each value, and declare just `allows_record(1)`. That passed, but used **6.2 GB**.
README.md gives 1 GB for a million changed records.

### For the owner to decide
README.md or NOTES.md allows each of these. I tried them, and they could hurt a user.
- **With trust, a price's accessor excuses deleted lines.** An order's three lines become just the first,
  whose price rose by 3. A check that expects only that of `"lines.price"` passes.
- **A total misses a balance that becomes none.** With moves of -3 and +3, and 1,000 becoming none, books
  of 0 pass beside `allows(balance)`.
- **A total misses money that moves to another group.** If changes of currency are allowed, books of 0
  for each currency pass when an account of 1,000 goes from EUR to USD, beside a transfer in EUR.
- **One change can meet two expectations if the row is a single value.** It goes from 0 to 3, and has the
  accessors `"balance"` and `"bonus"`, each expected to rise by 3. That passes.
- **There's no way to forbid a change that's allowed.** Beside `allows(check.removed())`, a removal of
  record 1 passes both `limit: 0` and `times: 0` on that removal, though each reads like a ban.
- **Grouping a total can hang a check of 60 changes.** Take 30 transfers of 10 to 19 in three currencies,
  of which one arrives 1 short, with any 15 expected as opposites. With books of 0 for each currency,
  there was no answer in 200 s. With one total over them all, it takes under 0.001 s. README.md warns of
  such a search, but also lists a broad link of opposites among the quick cases.
- **A row that's a Timestamp or a Date isn't a single value,** though NOTES.md says that "a time" has no
  parts. Expecting `check.field("value", row => row)` fails, with the line about hidden fields for a
  Timestamp, and `day changed, unseen by any accessor` for a Date. A Uuid and a big.Integer fail too.
