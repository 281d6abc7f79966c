// Totals over any number of changes.

import big { Integer }
import onlychanged { Check, Report, Selection, Sum }
import ./helpers { expect_panic, passed }

data Account { id: Text, balance: Int, currency: Text }

const opening: List<Account> = [
  Account { id: "ann", balance: 100, currency: "EUR" },
  Account { id: "bob", balance: 20, currency: "EUR" },
  Account { id: "cat", balance: 0, currency: "USD" },
  Account { id: "dan", balance: 0, currency: "USD" },
]

type Ledger = (Check<Text, Account>, Selection<Text, Account>)

// A check of the opening accounts against these, and the changes to their balances.
fn ledger(after: [Account]) -> Ledger {
  var check = Check.of_lists(opening, after, account => account.id)
  balance = check.number("balance", account => account.balance)
  (check, balance)
}

// The same, where only the balances of Ann, Bob, Cat and Dan change.
fn closing(balances: [Int]) -> Ledger {
  ledger(List.filled_by(4, at => Account { ..opening[at], balance: balances[at] }))
}

fn books(balances: [Int]) -> Text {
  var (check, balance) = closing(balances)
  check.expects_total("books", [balance], 0)
  "{check.report()}"
}

test "a payment can be split any number of ways" {
  expect books([70, 40, 10, 0]) == passed
  expect books([100, 20, 0, 0]) == "unmet: books (found no changes)"
  expect books([70, 40, 9, 0]) == """
    unmet: books (total is -1, expected 0)
    side effect: "ann": balance 100 -> 70 (-30)
    side effect: "bob": balance 20 -> 40 (+20)
    side effect: "cat": balance 0 -> 9 (+9)
    """
}

test "a total counts a change that's allowed" {
  var (check, balance) = closing([70, 50, 7, 0])
  check.expects_total("books", [balance], 0)
  check.allows(balance)
  expect "{check.report()}" == "unmet: books (total is 7, expected 0)"
}

test "it doesn't count one that another expectation claims" {
  var (check, balance) = closing([70, 50, 7, 0])
  check.expects_total("books", [balance], 0)
  check.expects("interest", balance.at("cat"))
  expect check.report().findings.map(finding => finding.fate)
    is [:claimed(0), :claimed(0), :claimed(1)]
  expect check.report().outcomes.map(outcome => "{outcome}")
    == ["books (total is 0)", "interest (found 1 of 1)"]
}

// Bob's account is closed, Eve's is opened with 15, and Ann gains 5.
fn turnover() -> Ledger {
  eve = Account { id: "eve", balance: 15, currency: "EUR" }
  ledger([Account { ..opening[0], balance: 105 }, opening[2], opening[3], eve])
}

test "records that come and go count once each, by their worth" {
  var (check, balance) = turnover()
  opened = check.added().worth(account => account.balance)
  closed = check.removed().worth(account => account.balance)
  again = each(balance.at("nobody"), balance, opened, check.added())
  check.expects_total("books", [again, balance, opened, closed], 0)
  check.verify()
}

test "a record with no amount is neither counted nor claimed" {
  var (check, balance) = turnover()
  closed = check.removed().worth(account => account.balance)
  check.expects_total("books", [balance, check.added(), closed], 0)
  expect "{check.report()}" == """
    unmet: books (total is -15, expected 0)
    side effect: "eve": added
    side effect: "bob": removed
    side effect: "ann": balance 100 -> 105 (+5)
    """
}

data Meter { reading: Int? }

test "nor is a number that becomes none" {
  before = Map.of_pairs([(1, Meter { reading: 5 }), (2, Meter { reading: 5 })])
  after = Map.of_pairs([(1, Meter { reading: 8 }), (2, Meter { reading: none })])
  var check = Check(before, after)
  check.expects_total("used", [check.number("reading", meter => meter.reading)], 3)
  expect "{check.report()}" == "side effect: 2: reading 5 -> none"
}

test "a record that's worth 0 is counted" {
  var (check, _) = turnover()
  check.expects_total("empty", [check.added().worth(_ => 0)], 0)
  expect check.report().unmet().is_empty() and check.report().findings[0].fate is :claimed(0)
}

type Misuse = two_amounts | no_selections | foreign_selection

test "a total that's declared wrongly panics" {
  misuse = each(Misuse.all)
  expect_panic(() => {
    var (check, _) = turnover()
    selections: List<Selection<Text, Account>> = match misuse {
      :two_amounts => [check.added().worth(_ => 1), check.added().worth(_ => 2)]
      :no_selections => []
      :foreign_selection => [closing([1, 2, 3, 4]).1]
    }

    check.expects_total("books", selections, 0)
  })
}

fn books_by_currency(balances: [Int]) -> Text {
  var (check, balance) = closing(balances)
  check.expects_total_by("books", [balance], 0, account => account.currency)
  "{check.report()}"
}

test "each group adds up on its own, and is claimed if it does" {
  expect books_by_currency([70, 50, -5, 5]) == passed
  expect books_by_currency([100, 20, 0, 0]) == "unmet: books (found no changes)"
  expect books_by_currency([70, 49, -5, 6]) == """
    unmet: books (total for "EUR" is -1, expected 0)
    unmet: books (total for "USD" is 1, expected 0)
    side effect: "ann": balance 100 -> 70 (-30)
    side effect: "bob": balance 20 -> 49 (+29)
    side effect: "cat": balance 0 -> -5 (-5)
    side effect: "dan": balance 0 -> 6 (+6)
    """
  expect books_by_currency([70, 50, -5, 6]) == """
    unmet: books (total for "USD" is 1, expected 0)
    side effect: "cat": balance 0 -> -5 (-5)
    side effect: "dan": balance 0 -> 6 (+6)
    """
}

type Desk = distinct Int

Desk is Shown {
  fn text(self) -> Text { "desk" }
}

data Position { desk: Desk, balance: Int = 0 }

test "two groups that print alike are still two" {
  before = [Position { desk: Desk(1) }, Position { desk: Desk(2) }]
  after = [Position { desk: Desk(1), balance: 5 }, Position { desk: Desk(2), balance: -5 }]
  var check = Check.of_lists(before, after, row => Int(row.desk))
  balance = check.number("balance", row => row.balance)
  check.allows(balance)
  check.expects_total_by("books", [balance], 0, row => row.desk)
  expect "{check.report()}" == """
    unmet: books (total for "desk" is 5, expected 0)
    unmet: books (total for "desk" is -5, expected 0)
    """
}

test "a group in which it counts nothing needn't add up" {
  var (check, balance) = closing([103, 24, 9, 0])
  check.expects_total_by("interest", [balance], 7, account => account.currency)
  check.expects("gift", balance.at("cat"))
  check.verify()
}

test "a row is grouped as it is now, or as it last was" {
  moved = Account { id: "cat", balance: 20, currency: "EUR" }
  var (check, balance) = ledger([opening[0], moved, opening[3]])
  closed = check.removed().worth(account => account.balance)
  check.allows(check.field("currency", account => account.currency))
  check.expects_total_by("books", [balance, closed], 0, account => account.currency)
  check.verify()
}

test "the sums are data too, sorted by the group as it's printed" {
  var (check, balance) = closing([9, 10, 100, 0])
  check.expects_total_by("books", [balance], 100, account => account.balance)
  outcome = check.report().unmet()[0]
  expect outcome.target == 100
  expect outcome.sums == [
    Sum { group: "10", amount: Integer.from_int(-10) },
    Sum { group: "9", amount: Integer.from_int(-91) },
  ]
}

test "a sum is exact, however large it gets" {
  most = i128.max_value()
  size = each(3, 6)
  keys = List.filled_by(size, key => key)
  before = Map.of(keys, key => (key, if key < 3 { 0 } else { most }))
  var check = Check(before, Map.of(keys, key => (key, most - before[key])))
  check.expects_total("books", [check.number("balance", n => n)], 0)
  expect "{check.report()}".lines()[0]
    == if size == 6 {
      passed
    } else {
      "unmet: books (total is 510423550381407695195061911147652317181, expected 0)"
    }
}

// Expects a total and a rise of one balance, in each order.
fn books_and_a_rise(target: Int) -> Report<Text, Account> {
  var (check, balance) = closing([70, 40, 10, 0])
  for label in each(["books", "a rise"], ["a rise", "books"]) {
    if label == "books" {
      check.expects_total(label, [balance], target)
    } else {
      check.expects(label, balance.rose())
    }
  }

  check.report()
}

test "a rival takes the change that lets a total add up" {
  (target, taken) = each((-20, "bob"), (-10, "cat"))
  report = books_and_a_rise(target)
  expect report.passed()
  for finding in report.findings {
    expect finding.fate is :claimed(index)
      and (report.outcomes[index].label == "a rise") == (finding.change.key == taken)
  }
}

test "where a total and another expectation can't both be met, the total is blamed" {
  expect books_and_a_rise(0).unmet().map(outcome => outcome.label) == ["books"]

  // That goes even for one that's narrower, and whose label sorts first.
  var (check, balance) = closing([100, 40, 10, 0])
  check.expects_total("books", [balance.at("bob")], 20)
  check.expects("rises", balance, times: 2)
  expect "{check.report()}" == "unmet: books (found no changes)"
}

fn two_totals(first: Int, second: Int) -> Text {
  var (check, balance) = closing([70, 40, 10, 5])
  for label in each(["first", "second"], ["second", "first"]) {
    check.expects_total(label, [balance], if label == "first" { first } else { second })
  }

  "{check.report()}"
}

test "two totals can be met together, though neither could be alone" {
  expect two_totals(-10, 15) == passed
}

test "of two totals that want the same changes, the later label is blamed" {
  expect two_totals(5, 5) == "unmet: second (found no changes)"
}

test "an expectation that's unmet anyway finds as many as it would with no total" {
  target = each(0, -20, -30)
  var (check, balance) = closing([70, 40, 10, 0])
  check.expects_total("books", [balance], target)
  check.expects("rises", balance.rose(), times: 3)
  check.allows(balance)
  blame = if target == -30 { "" } else { "unmet: books (total is -30, expected {target})\n" }
  expect "{check.report()}" == "{blame}unmet: rises (found 2 of 3)"
}

fn short_of_a_rise(target: Int) -> Text {
  before = Map<Text, Int>.of_pairs([("a", 5), ("b", 5), ("c", 5), ("d", 5)])
  var check = Check(before, Map<Text, Int>.of_pairs([("a", 2), ("b", 7), ("c", 6), ("d", 5)]))
  count = check.number("count", n => n)
  check.expects_total("books", [count], target)
  check.expects("rises", count.rose(), times: 3)
  "{check.report()}"
}

test "a total that then can't be met is blamed too" {
  expect short_of_a_rise(-3) == "unmet: rises (found 2 of 3)"
  expect short_of_a_rise(0) == """
    unmet: books (total is -3, expected 0)
    unmet: rises (found 2 of 3)
    side effect: "a": count 5 -> 2 (-3)
    """
}

test "a payroll that's one rise short needs no search, even if a rival takes some of the rises" {
  before = Map.of_pairs(List.filled_by(101, id => (id, 0)))
  var after = Map.of_pairs(List.filled_by(101, id => (id, id * id * id)))
  after[0] = -36_000_000
  after[100] = 0
  var check = Check(before, after)
  count = check.number("count", n => n)
  check.expects_total("books", [count], -24_502_500)
  check.expects("rises", count.rose(), times: 100)
  bonuses: Size = each(0, 20)
  if bonuses > 0 {
    check.expects("bonuses", count.matching(rise => rise.key > 40), bonuses)
  }

  expect "{check.report()}" == """
    unmet: books (total is -36000000, expected -24502500)
    unmet: rises (found {99 - bonuses} of 100)
    side effect: 0: count 0 -> -36000000 (-36000000)
    """
}

test "a total counts a change that a limit would cover, and then it doesn't use up the limit" {
  var (check, balance) = closing([70, 50, 7, each(0, 1)])
  check.expects_total_by("books", [balance], 0, account => account.currency)
  check.allows(balance, limit: 2)
  expect check.report().side_effects().is_empty() and check.report().unmet().size == 1
}

test "a total's rival takes the change that leaves a limit enough room" {
  var (check, balance) = closing([105, 25, 5, 5])
  limited = each("cat", "dan")
  check.expects_total("books", [balance.at("ann"), balance.at("bob")], 5)
  check.expects("rises", balance, times: 2)
  check.allows(balance.matching(change => change.key == "ann" or change.key == limited), limit: 1)
  check.verify()
}

test "a rival takes the change that leaves the fewest groups off" {
  var (check, balance) = closing([107, 20, -5, 6])
  check.expects_total_by("books", [balance], 0, account => account.currency)
  check.expects("a change", balance)
  check.allows(balance)
  expect "{check.report()}" == `unmet: books (total for "USD" is 1, expected 0)`
}

test "a total that can be met takes a group from one that's unmet anyway" {
  var (check, balance) = closing([107, 21, 0, 6])
  check.expects_total_by(
    "books",
    [balance.at("ann"), balance.at("dan")],
    7,
    account => account.currency,
  )
  check.expects_total("deposits", [balance.at("ann"), balance.at("bob")], 8)
  expect check.report().unmet().map(outcome => outcome.label) == ["books"]
}
