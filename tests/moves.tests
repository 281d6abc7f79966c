// Rows that move to another case.

import onlychanged { Check, Compared }

const passed = "only the expected things changed"

fn unseen(field: Str) -> Text { "side effect: 1: {field} changed, unseen by any accessor" }

// A check of one row that expects just its move.
fn moving<Row: Compared + Copy + Owned>(before: Row, after: Row) -> Check<Int, Row> {
  var check = Check.of_lists([before], [after], _ => 1)
  check.expects("it moves", check.field("(case)", row => Compared.differences(row, before).size))
  check
}

type Order =
  | pending(amount: Int, owner: Text)
  | paid(amount: Int, owner: Text)
  | refunded(amount: Int, reason: Text)
  | void

const pending = Order.pending(100, "ann")
const robbed = Order.paid(0, "thief")

fn Order.amount(self) -> Int? {
  match self {
    :pending(amount, _) | :paid(amount, _) | :refunded(amount, _) => amount
    :void => none
  }
}

test "a move doesn't hide damage to the fields that both cases have, with or without trust" {
  (after, lines) = each(
    (Order.paid(100, "ann"), Text(passed)),
    (robbed, unseen("amount") + "\n" + unseen("owner")),
  )
  var check = moving(pending, after)
  if each(false, true) { check.trusts_accessors() }
  expect "{check.report()}" == lines
}

test "a change to such a field can be expected, and the record can be allowed" {
  var check = moving(pending, robbed)
  check.expects("emptied", check.number("amount", order => order.amount()).by(-100))
  expect "{check.report()}" == unseen("owner")

  check = moving(pending, robbed)
  check.allows_record(1)
  check.verify()
}

test "a field that only one case has is part of the move" {
  moving(pending, each(Order.refunded(100, "late"), Order.void)).verify()
  expect "{moving(pending, Order.refunded(0, "late")).report()}" == unseen("amount")
}

data Account { balance: Int = 100, owner: Text = "ann" }
type Door<T> = open(T) | closed(T)

test "the fields of each case's one unnamed record are compared" {
  moving(Door.open(Account {}), Door.closed(Account {})).verify()
  check = moving(Door.open(Account {}), Door.closed(Account { balance: 0 }))
  expect "{check.report()}" == unseen("balance")
}

type Funds = held(Int) | owed(Int)

expect moving(Funds.held(5), Funds.owed(3)).report().passed()
