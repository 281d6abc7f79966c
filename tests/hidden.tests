// Rows with private fields, which can only be compared as a whole.

import onlychanged { Check, Compared }
import ./helpers { doubt, passed, unseen }

type Account { id: Int = 1, balance: Int = 0, owner: Text = "ann" }

fn check_accounts(before: [Account], after: [Account]) -> Check<Int, Account> {
  Check.of_lists(before, after, account => account.id)
}

fn expect_rise<Row: Compared + Copy + Owned>(
  edit check: Check<Int, Row>,
  balance_of: fn(Row) -> Int,
) {
  balance = check.number("balance", row => balance_of(row))
  check.expects("gains 3", balance.at(1).by(3))
}

test "an expected change doesn't hide damage to a private field" {
  var check = check_accounts([Account {}], [Account { balance: 3, owner: "thief" }])
  expect_rise(edit check, account => account.balance)
  expect "{check.report()}" == doubt
}

test "an undamaged row is in doubt too, until its whole record is allowed" {
  var check = check_accounts([Account {}], [Account { balance: 3 }])
  balance = check.number("balance", account => account.balance)
  check.expects("gains 3", balance.at(1).by(3))
  expect "{check.report()}" == doubt
  check.allows(balance)
  check.allows_record(2)
  expect "{check.report()}" == doubt
  check.allows_record(1)
  check.verify()
}

test "trusting the accessors settles the doubt, before or after the expectation" {
  var check = check_accounts([Account {}], [Account { balance: 3 }])
  is_first = each(true, false)
  if is_first { check.trusts_accessors() }
  expect_rise(edit check, account => account.balance)
  if not is_first { check.trusts_accessors() }
  expect check.report().passed()
}

test "no expectation can claim the doubt" {
  var check = check_accounts([Account {}], [Account { balance: 3 }])
  check.expects("anything", check.number("balance", account => account.balance), times: 2)
  expect "{check.report()}" == "unmet: anything (found 1 of 2)\n{doubt}"
}

test "a record is doubted once, however many accessors see it change" {
  var check = check_accounts([Account {}], [Account { balance: 3, owner: "thief" }])
  expect_rise(edit check, account => account.balance)
  _ = check.field("owner", account => account.owner)
  expect "{check.report()}".lines() == [`side effect: 1: owner "ann" -> "thief"`, doubt]
  check.trusts_accessors()
  expect "{check.report()}" == `side effect: 1: owner "ann" -> "thief"`
}

test "a record in which no accessor saw a change gets only the line that says so" {
  var check = check_accounts(
    [Account {}, Account { id: 2, owner: "bob" }, Account { id: 3 }],
    [Account { balance: 3 }, Account { id: 2, owner: "thief" }, Account { id: 3 }],
  )
  expect_rise(edit check, account => account.balance)
  expect "{check.report()}".lines() == [doubt, "side effect: 2: changed, unseen by any accessor"]
  check.trusts_accessors()
  expect "{check.report()}" == "side effect: 2: changed, unseen by any accessor"
}

test "added, removed and unchanged records aren't in doubt" {
  var check = check_accounts([Account {}, Account { id: 2 }], [Account {}, Account { id: 3 }])
  _ = check.number("balance", account => account.balance)
  check.expects("one goes", check.removed())
  check.expects("one comes", check.added())
  check.verify()
}

test "a row that's just a whole number isn't in doubt" {
  var check = Check(Map.of_pairs([(1, 0)]), Map.of_pairs([(1, 3)]))
  expect_rise(edit check, number => number)
  check.verify()
}

type Opened { id: Int = 1, balance: Int = 0, owner: Text = "ann" }

Opened is Compared { may read }

fn opened_report(owner: Str, is_trusted: Bool) -> Text {
  var check = Check.of_lists([Opened {}], [Opened { balance: 3, owner }], row => row.id)
  expect_rise(edit check, row => row.balance)
  if is_trusted { check.trusts_accessors() }
  "{check.report()}"
}

test "opening a row's fields settles the doubt, and trust excuses none of them" {
  is_trusted = each(false, true)
  expect opened_report("thief", is_trusted) == unseen("owner")
  expect opened_report("ann", is_trusted) == passed
}

type Cached { id: Int = 1, total: Int = 0 }

Cached is Compared {
  may read
  skip total
}

test "a field that's left out with skip is seen only by an accessor" {
  var check = Check.of_lists([Cached {}], [Cached { total: 3 }], row => row.id)
  check.verify()
  _ = check.number("total", row => row.total)
  expect "{check.report()}" == "side effect: 1: total 0 -> 3 (+3)"
}

type Mixed { pub id: Int = 1, pub balance: Int = 0, pub owner: Text = "ann", pin: Int = 0 }

test "one private field hides the public ones too" {
  var check = Check.of_lists([Mixed {}], [Mixed { balance: 3, owner: "thief" }], row => row.id)
  expect_rise(edit check, row => row.balance)
  expect "{check.report()}" == doubt
}

type Entity { id: Int = 1, balance: Int = 0, owner: Text = "ann" }

Entity is Equal {
  fn equals(self, other: Entity) -> Bool { @id == other.id }
}

test "a row is in doubt even if its own == sees no change" {
  var check = Check.of_lists([Entity {}], [Entity { balance: 3, owner: "thief" }], row => row.id)
  expect_rise(edit check, row => row.balance)
  expect "{check.report()}" == doubt
}

test "another check's selection is recognized by its rows alone" {
  var ours = Check.of_lists([], [Entity {}], row => row.id)
  theirs = Check.of_lists([], [Entity { owner: "bob" }], row => row.id)
  ours.expects("it's Bob's", theirs.added().now(row => row.owner == "bob"))
  ours.verify()
}

type Declaration = rise | watch_owner | allow_third | trust

// Record 1 is robbed, record 2 changes owner, and record 3 gains 1.
fn lines_after(declarations: [Declaration]) -> List<Text> {
  var check = check_accounts(
    [Account {}, Account { id: 2 }, Account { id: 3 }],
    [
      Account { balance: 3, owner: "thief" },
      Account { id: 2, owner: "bob" },
      Account { id: 3, balance: 1 },
    ],
  )
  for declaration in declarations {
    match declaration {
      :rise => expect_rise(edit check, account => account.balance)
      :watch_owner => check.allows(check.field("owner", account => account.owner).at(2))
      :allow_third => check.allows_record(3)
      :trust => check.trusts_accessors()
    }
  }

  "{check.report()}".lines().map(line => Text(line)).sorted()
}

test "accessors, allowances and trust can be declared in any order" {
  var rest = Declaration.all.filter(_ => each(false, true))
  in_order = lines_after(rest)
  var shuffled = List<Declaration>()
  while not rest.is_empty() { shuffled.push(rest.remove(each(0..rest.size))) }
  expect lines_after(shuffled) == in_order
}
