# Only These Things Changed
This is a Stet package for tests. A test that checks one updated record can miss the ten others that
were damaged. Here you give the package your keyed records from before and after an action, and say
what should have changed. It reports each expectation that wasn't met, and flags every other
difference as a side effect.

## Checking an action
Add the package to your project with `stet add DIR local/onlychanged`, where DIR is this folder. Then
save this as tests/transfer.tests, and run `stet test`.

```stet
import local/onlychanged { Check }

data Account { id: Text, balance: Int, visits: Int = 0, note: Text = "" }

// The action under test.
fn transfer(edit accounts: List<Account>) {
  accounts[0].balance -= 30
  accounts[0].visits += 3
  accounts[1].balance += 30
  accounts[1].note = "paid"
  accounts.push(Account { id: "eve", balance: 0 })
}

test "a transfer changes only these things" {
  before: List<Account> = [Account { id: "ann", balance: 100 }, Account { id: "bob", balance: 20 }]
  var after = copy before
  transfer(edit after)

  var check = Check.of_lists(before, after, account => account.id)
  balance = check.number("balance", account => account.balance)
  visits = check.number("visits", account => account.visits)
  note = check.field("note", account => account.note)

  check.expects("one new, empty account", check.added().now(account => account.balance == 0))
  check.expects("Ann's visits rise by three", visits.at("ann").by(3))
  check.expects_opposite("Ann pays Bob", balance.at("ann").fell(), balance.at("bob"))
  check.allows(note)
  check.verify()
}
```

The test passes. If Bob had received only 29, `verify` would fail with a `Mismatch` that says:

    unmet: Ann pays Bob (found 0 of 1)
    side effect: "ann": balance 100 -> 70 (-30)
    side effect: "bob": balance 20 -> 49 (+29)

demo/main.stet is a whole program to start from.

## Saying what should change
A *change* is an added record, a removed record, or one field that differs in a record that's in
both states. A record's value is its *row*, and an *accessor* is a function that reads one field of a
row. Start with `Check.of_lists(before, after, key_of)`, which refuses a duplicate key, or with
`Check(before, after)` for two Maps. Then select some changes.

| Call | What it does |
|-|-|
| `check.added()`, `check.removed()` | They select the records that came or went. |
| `check.field(name, accessor)` | It watches a field, which may be optional, and selects its changes. |
| `check.number(name, accessor)` | It does the same for a whole number of any integer type, whose changes have amounts. For a Decimal, return its `units`. |
| `.worth(accessor)` | It gives amounts to added or removed records. A new one rises from 0 to its number, and a removed one falls from it to 0. |
| `.at(key)` | It keeps just the change to that record. |
| `.by(n)`, `.rose()`, `.fell()` | They keep the amounts that moved by exactly `n`, up, or down. |
| `.was(row => …)`, `.now(row => …)` | They keep the changes whose row passes a test before, or after. |
| `.matching(change => …)` | It keeps those that pass any test of `key`, `before`, `after`, `row()` and, if there is one, `amount()`. |

Next, say what should happen to them.

| Call | What it means |
|-|-|
| `expects(label, selection)` | One of these changes happened. |
| `expects_opposite(label, a, b)` | Two amounts moved equally, in opposite directions. |
| `expects_linked(label, [a, b, …], test)` | A change from each selection happened, and together they pass your test, such as `legs => legs.sum(leg => leg.amount()) == 0`. |
| `expects_total(label, [a, b, …], n)` | The selected amounts add up to `n`, however many there are. |
| `expects_total_by(label, [a, b, …], n, row => …)` | They add up to `n` in each group of rows, such as each currency. |
| `allows(selection)` | Any number of these may have happened. |
| `allows(selection, limit: n)` | At most `n` of these may have happened. |
| `allows_record(key)` | Anything may have happened to this record. |
| `trusts_accessors()` | The accessors cover what the package can't look into, such as private fields. |

An expectation of opposite or linked changes is called a *link*, and each of its selections is an *end*.

Each expectation but a total takes an optional `times: n`. It claims that many changes or linked
groups, and no more, so a second new row is a side effect unless something else claims or allows it.

Conditions may overlap. Each change goes to at most one expectation, and if there's any way to share
them out that meets every expectation and leaves only allowed changes, the check passes.

### Fields with no accessor
A field that you gave no accessor is still compared, and a change to it is a side effect. So name
each accessor after its field, as in `"balance"` or `"address.city"`, and return the whole field.
Once an accessor sees a change, that change stands for all of the field.

Watching both a field and a part of it, such as `"address"` and `"address.city"`, panics, since one
change would count as two. Watch each part, or watch the whole and narrow it with `.now(…)`. The
names are taken on trust: the package can't tell that two accessors with unrelated names read the
same field, or that one reads a field other than the one it names.

Using a selection in a check that it didn't come from panics too, but it's recognized by its rows. If
they differ only where the row's own `==` can't tell, the mix-up goes unnoticed.

### Reading the report
`check.verify()` fails unless the check passes. `check.report()` returns the result as data, without
failing. It has `passed()`, `unmet()` and `side_effects()`, and its `findings` give the fate of every
change.

Keys and values are printed in full, with text in quotes and escaped, so a side effect is one line.
Stet itself shortens a long failure that ends a test or a program, so to see all of a long report,
print it with `Console.print("{check.report()}")`. A type whose own `text` returns a LogLine has cut
its long texts before the package gets them.

### Limits
A request may evict up to two entries from a cache, or none:

```stet
check.allows(check.removed(), limit: 2)
```

If too many changes are left for it, it covers the first in the report's order, and the rest are side
effects. A change doesn't count toward the limit if an expectation claims it, or if it's allowed
without a limit, by a selection or by its record. A limit of 0 covers nothing, and forbids nothing.

Expectations claim the changes that leave the limits the most room. A change that several limits
select counts toward just one, and they share such changes out to cover as many as they can. So limits
add up, and a second one never tightens the first.

### Totals
A payment may touch any number of accounts, and open or close some. To say that the books balance:

```stet
balance = check.number("balance", account => account.balance)
opened = check.added().worth(account => account.balance)
closed = check.removed().worth(account => account.balance)
check.expects_total_by("books", [balance, opened, closed], 0, account => account.currency)
```

A total counts each selected change that has an amount and that no other expectation claims, even one
that's allowed, and even if two of its selections hold it, just once. It's met if it counts at least
one, and they add up exactly. It ignores a change with no amount, such as a number that becomes none,
or a new record without `worth`. Giving one record two different amounts in a total panics.

With groups, each one in which it counts a change has to add up on its own. A row is grouped as it is
now, or as it last was if it was removed. An unmet total has a line for each group that's off, with the
sum of its changes that nothing claimed:

    unmet: books (total is -1, expected 0)
    unmet: books (total for "EUR" is -1, expected 0)
    unmet: books (found no changes)

It still claims each group that adds up, and the changes in the others are side effects unless they're
allowed. Its outcome in the report has the `target`, and those `sums`, each with its `group` as printed
and its `amount` as a `big.Integer`. Any other expectation finds as many as it would if the check had no
totals, even when it's unmet, and a total that then can't be met is blamed.

## Other sorts of row
All of the above works as it is for a row whose fields are public, such as a `data` record. This part
is about the rest.

Looking into rows uses a feature that Stet still calls experimental. In generic code, a Map's or a
Set's key has to be `Compared`, as every actual key is.

### Rows with private fields
A row that has even one private field can only be compared as a whole. So can one that skips a field
for another trait, such as Json, until it has a line for Compared. If an accessor sees a change in
such a row, the package can't tell what else changed, so the record gets one more side effect:

    side effect: 1: may have other changes, since its fields are hidden

`allows_record` covers that. Allowing a field doesn't, and no expectation can claim it. A row that's
a collection, such as a List or a Map, is treated the same way. A single number or text isn't.

A record with private fields inside a public row is compared as a whole too. If its `==` sees a
change, that's a change to the field that holds it. If its `==` misses a change that an accessor
sees, the row gets the line above.

There are two ways out. The safer is to open the fields to the package, which then compares them one
by one. In the row's module, write:

```stet
import local/onlychanged

pub type Account { id: Int, balance: Int, owner: Text }

pub Account is onlychanged.Compared { may read }
```

If you can't edit that module, give every field an accessor, and declare that they cover the whole
row. Do that once for a check, at any point before its report:

```stet
balance = check.number("balance", account => account.balance())
_ = check.field("owner", account => account.owner())
check.trusts_accessors()
```

That also covers a private record or a collection in a field, at any depth, in each row where an
accessor that's named for a part of it saw a change. So `"inner.balance"` vouches for `inner`, and
`"tags.size"` for `tags`. What the package can see for itself is still reported: a public or opened
field, an optional record that appears or vanishes, and a move to another case. That includes the
fields of a collection's items, so if a price in `lines` is meant to change, name its accessor
`"lines.price"`.

Trust and private fields have these limits:
- **The declaration is taken on trust.** If a private field has no accessor after all, a change to it
  goes unnoticed in any record where an accessor of that record's parts saw a change. Elsewhere it's
  still reported, as `changed, unseen by any accessor`.
- A row that's itself a collection is compared as a whole, so with the declaration, any accessor that
  sees a change in it excuses all its items.
- If a field's collection holds private records, any accessor of its parts vouches for all of them,
  even `"accounts.size"`, since a name doesn't say which items were read.
- In a field, a sequence's items are paired by position, unless items only came or only went. So
  public records that changed places look changed. Watch the whole field instead.
- **A change is invisible if neither an accessor nor the row's own `==` sees it.** If `==` looks only
  at the id, and only an unwatched private field changes, the check passes.
- A field that the row's module leaves out, with `skip` in its line for Compared, is seen only by an
  accessor. Without one, damage to it passes, even if the row's `==` sees it.

### Rows that are single values or variants
A row that's a single value, such as a number, a text or a status whose cases hold nothing, has no
fields, so its accessor can have any name. That goes for an optional one too. In any other row that's
a variant or an optional, a move to another case is a change to the field `"(case)"`.

### Rows that move to another case
A named field that the row has both before and after a move is compared as if the row had stayed. So if
`pending(amount: 100)` becomes `paid(amount: 0)`, expecting `"(case)"` isn't enough:

    side effect: 1: amount changed, unseen by any accessor

That includes the fields of a record that's a case's one unnamed value, as in `open(Account)`. A field
that only one of the cases has is part of the move, and so is a value with no field's name. Inside a
field, a variant's move is just a change to that field.

The package can't use a type's own `==` between two cases. So **it can't tell whether a shared field is
the same** if that is or holds, both before and after, a value that it can't look into:
- a record with private fields that isn't opened, such as a Timestamp, even as a key,
- a type that writes its own `differences`, or
- any other type that has only `==`, such as a Url.

The record then gets the line about hidden fields, which is described above. It also does if such a
value is one case's only unnamed value, and the other case has one too, or has any named field.

Opening the type avoids that, and `allows_record` covers it. So does an accessor for the whole field,
if it sees a change or you trust the accessors. One for a part of the value has to be trusted and see a
change, and `"(case)"` isn't one. Trust alone isn't enough.

### Recursive values
Inside a recursive value, such as a tree or a linked history, a field that differs in more than ten
places gets one line for them all, unless an accessor is named for a part of it. That never changes
whether a check passes.

**A linked value that's 400,000 deep overflows the stack.** In the case tried, a history of 200,000
entries could be compared, and one of 250,000 couldn't.

## Speed
A selection is *broad* if it has many changes to choose from, and *named* if it has `.at(key)`. Two
expectations are *rivals* if they want the same changes.

### What's quick
A check of a million changed records takes about six seconds and 1 GB. In the cases tried, each of
these took no more than a few seconds:
- tens of thousands of named expectations or links, met or not, even beside broad expectations,
- one broad link with two ends, over 50,000 transfers,
- a total over 100,000 changes, right or wrong, in one group or in thousands, alone or beside named
  rivals, a total of 0 for each payment, or one broad expectation of a single change,
- up to 100,000 limits on 100,000 changes, even if they overlap or cover nothing, and
- recursive values with thousands of parts.

### What can hang
Sharing changes out is NP-hard, and the search never gives up or guesses. So **each of these can run
for minutes or much longer on a few dozen changes:**
- Two broad links want the same changes, or one broad link has three or more ends.
- A total has a rival with a choice of its changes, such as "any 10 rises" or another total. That's
  slowest when the amounts are large and the total can't be met.
- A total has groups, beside a broad link of opposites. With one mistake, 60 changes got no answer in
  40 seconds. Without groups, such a check was quick in the cases tried.
- Links or totals that have a choice compete for a limit's last places, even with no change in common.

These can take a minute or more on 10,000 to 20,000 changes or expectations:
- One broad link competes with a broad plain expectation.
- Thousands of expectations fall short because a broad link needs their changes.
- Many small totals are wrong, and could add up with only some of their changes. That gives them a
  choice, even if they're named.

### What to do about it
Narrow your links, and a total's rivals, with `.at(key)`, so that they have no choice to make.
`expects_linked` also calls your test on every combination from its selections, so keep those narrow.

`.at(key)` takes no time to speak of, but every other way to select goes through all the changes
that it starts from. So in a loop over many records, call `check.added()` once beforehand, and put
`.at(key)` first.

## What's proved and what's only tested
### Proved
These rules are about the report that `check.report()` returns, in calls that don't panic. Generic code
is proved for the keys, rows and closures that this project gives it. Those include a public row, a
private one, a public one that holds two private records, one that holds a private record whose `==`
looks only at its id, and a variant with two cases.

The rules rest on *the comparison*, the code that says where two rows or two values of a field differ.
It's only tested, and what it misses isn't reported. That includes finding the fields that two cases
share, and which of them can't be compared.

- **No change slips by.** The report has every added or removed record, every change that an
  accessor sees, and every other field in which the comparison finds a difference, unless
  trusted accessors vouch for it. Each is claimed, allowed or a side effect. `of_lists` loses no row,
  and fails just for a duplicate key.
- **Trust excuses a field just when** it's compared as a whole, and each difference in it has an
  accessor that saw a change in that row. The accessor has to be named for what differs, or for a field
  that holds it. If what differs is a private record or a collection, the name of any one part will do,
  and excuses the other parts that the comparison can't name.
- **An unclaimed change is allowed only if you allowed it,** by a selection that has it or by its
  record, and it always is if that has no limit. A selection has just the changes that pass its
  conditions.
- **Hidden fields are doubted.** Unless you trust the accessors, a record gets the line about hidden
  fields if an accessor saw a change in it, and the comparison says that the row hides its fields,
  or that an inner `==` may have missed that change. Trusted or not, it gets that line if the comparison
  says that a move left a field that it can't compare, and no accessor settles that as described above.
  That line, and a change that no accessor saw, is a side effect unless the whole record is allowed.
- **Nothing is seen twice.** No two of a record's changes come from accessors that name the same
  field, or a field and a part of it. That's checked on every call: the second accessor panics.
- **Amounts are exact.** A number's amount is its new value less its old one, with no rounding or
  overflow, and `by(n)` keeps just the changes whose amount is `n`. If an amount doesn't fit an i128,
  `amount()` panics. A new record goes from 0 to its `worth`, and a removed one from that to 0.
- **A total leaves no amount out.** It has each selected change that has an amount, once, and no other.
  An added or removed record has an amount only if you gave it a `worth`. Two changes are in one group
  just when your accessor says so. The total is met just when it claims at least one of its changes,
  and each of the rest is claimed by it or by another expectation.
- **A report passes, and `verify` succeeds,** just when every expectation found its full count and
  there's no side effect.

### Checked on every call
A proved audit panics if the search's answer breaks one of these rules, and
the report is proved to give the audited answer.
- An expectation counts only changes that are shown as its own, and none twice, even within a link.
  They come from its selections, opposite amounts cancel exactly, and a link's changes pass your test.
- Each group in which a total claims a change adds up exactly, and has no change that nothing claims.
- **An allowance covers no more changes than its limit,** all from its selection, and none that's
  claimed, allowed without a limit or covered by another. If one of its changes is a side effect, it
  has covered its full number of earlier ones.

### Proved for whole checks
proved.stet puts all that together for eight fixed checks. Each has one type of row, and is proved for
any two states of such rows. For instance, if a check passes, and all that it declares is:
- one deposit, then that balance rose by exactly that amount, and no other record or field changed.
- trust, and an allowance for `"inner.balance"`, then no other field changed, and `inner` kept its owner
  in each row where it kept its balance.
- a total of 0 over the balances, and an allowance for all of them, then some balance fell.
- an allowance for two removals, then at most two records went, and none came.

### Only tested
The proofs say what a pass means, and not that a good check passes. These rules are only tested:
- A passing assignment is found whenever there is one, which includes finding every pair or group that
  meets a link. The order of declaration makes no difference, and the right things are blamed.
- Expectations leave the limits the most room, and limits that overlap cover the most changes and the
  earliest.
- An expectation finds as many as it would with no totals. An unmet total shows the right sums, and
  claims each group that adds up.
- The comparison finds what differs and what a value hides, and pairs a collection's items as
  described. Only what those eight checks need of their four types of row is proved. The rest is tested
  on every way to change, watch and permit three fields, in 56 sorts of row.
- A move to another case hides no damage. Each sort of value is tested to get the lines that it would
  if its row had stayed, or else the line about hidden fields.
- Giving a recursive field one line changes no verdict.
- Another check's selection is told from your own, and the report's text is as shown here.

Three models that try every assignment agree with the package on thousands of small checks, with and
without limits. One has crowded links. One has added, removed, hidden and allowed rows, with several
fields, watched or not. The third has totals, groups and records that have a worth. Larger checks with
one link are built around a known answer, or compared with another matching algorithm. What's said
above about speed is only measured.

### Taken on trust
The package can't check that an accessor returns the whole of the field that it names, or that
`trusts_accessors()` is true.
