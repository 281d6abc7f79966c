// Runs checks on 100,000 records, where anything quadratic would take minutes.
import onlychanged { Check }
import ./support/reports { confirm_counts, confirm_text, wrong_report }

data Account { balance: Int, owner: Text = "someone" }

const transfers = 50_000

// Each even account pays the next one a different amount, and the last payment arrives one short.
fn payday() -> Check<Int, Account> {
  var before = Map<Int, Account>(), after = Map<Int, Account>()
  for key in 0..2 * transfers {
    amount = key / 2 + 1
    before[key] = Account { balance: 0 }
    after[key] = Account { balance: if key % 2 == 0 { -2 * amount } else { 2 * amount } }
  }

  after[2 * transfers - 1].balance -= 1
  Check(before, after)
}

fn overlapping_counts() {
  var check = payday()
  balance = check.number("balance", account => account.balance)
  check.expects("any", balance, transfers)
  check.expects("falls", balance.fell(), transfers)
  confirm_counts("overlapping counts", check.report(), unmet: 0, side_effects: 0)
}

fn a_link_for_each_transfer() {
  var check = payday()
  balance = check.number("balance", account => account.balance)
  for key in 0..2 * transfers by 2 {
    check.expects_opposite("from {key}", balance.at(key), balance.at(key + 1))
  }

  confirm_counts("a link for each transfer", check.report(), unmet: 1, side_effects: 2)
}

fn one_link_for_all() {
  var check = payday()
  balance = check.number("balance", account => account.balance)
  check.expects_opposite("transfers", balance, balance, transfers)
  confirm_counts("one link for all", check.report(), unmet: 1, side_effects: 2)
}

// The link has to choose the pairs that leave the fewest side effects. Of the transfers, a third
// have no end that's allowed, a third have one, and a third have two.
fn one_link_with_allowances() {
  var check = payday()
  balance = check.number("balance", account => account.balance)
  check.allows(balance.matching(change => change.key % 6 < 3))
  check.expects_opposite("transfers", balance, balance, transfers / 2)

  // It claims all 16,666 of the first sort, and 8,334 of the second sort's 16,667.
  confirm_counts("one link with allowances", check.report(), unmet: 0, side_effects: 8_333)
}

type PrivateAccount { balance: Int, owner: Text = "someone" }

fn hidden_fields() {
  var before = Map<Int, PrivateAccount>(), after = Map<Int, PrivateAccount>()
  for key in 0..2 * transfers {
    before[key] = PrivateAccount { balance: 0 }
    after[key] = PrivateAccount { balance: 3 }
  }

  var check = Check(before, after)
  balance = check.number("balance", account => account.balance)
  check.expects("gains", balance.by(3), 2 * transfers)
  confirm_counts("hidden fields", check.report(), unmet: 0, side_effects: 2 * transfers)
  check.trusts_accessors()
  confirm_counts("trusted accessors", check.report(), unmet: 0, side_effects: 0)
}

data Order { payer: PrivateAccount, lines: List<Account> }

// Each payer gains 3, and each order loses its first line. One order has 100,000 lines, and in one
// other, the line that stays is damaged.
fn trusted_parts() {
  var before = Map<Int, Order>(), after = Map<Int, Order>()
  for key in 0..2 * transfers {
    lines = List.filled_by(if key == 0 { 2 * transfers } else { 2 }, balance => Account { balance })
    before[key] = Order { payer: PrivateAccount { balance: 0 }, lines }
    after[key] = Order { payer: PrivateAccount { balance: 3 }, lines: copy lines[1..] }
  }

  after[1].lines[0].owner = "thief"
  var check = Check(before, after)
  check.allows(check.number("payer.balance", order => order.payer.balance))
  check.allows(check.number("lines.size", order => order.lines.size))
  check.trusts_accessors()
  confirm_counts("trusted parts", check.report(), unmet: 0, side_effects: 1)
}

data Page { lines: List<Text> }

// Reports 10,000 new keys of 1 KB, and a change from one value of 10 MB to another.
fn long_values() {
  line = "a".repeat(10_000)
  var before = Map<Text, Page>(), after = Map<Text, Page>()
  for number in 0..10_000 { after[number.zero_pad(1024)] = Page { lines: [] } }
  before["page"] = Page { lines: List.filled(1000, line + "cat") }
  after["page"] = Page { lines: List.filled(1000, line + "dog") }
  var check = Check(before, after)
  _ = check.field("lines", page => page.lines)
  text = "{check.report()}"
  if text.count("cat") != 1000 or text.count("dog") != 1000 or text.contains("...") {
    fail wrong_report("long values", "{text.size} bytes")
  }
}

// Each order should gain two lines, and gains one. Most of the time goes on `now`.
fn short_orders() {
  var check = Check(Map<Int, Int>(), Map.of_pairs(List.filled_by(20_001, line => (line, line))))
  added = check.added()
  for order in 0..20_000 {
    check.expects("order {order}", added.now(row => row == order), times: 2)
  }

  check.expects("one more line", added)
  lines = List.filled_by(20_000, order => "unmet: order {order} (found 1 of 2)")
  confirm_text("short orders", check.report(), lines.join("\n"))
}

fn main() {
  overlapping_counts()
  a_link_for_each_transfer()
  one_link_for_all()
  one_link_with_allowances()
  hidden_fields()
  trusted_parts()
  long_values()
  short_orders()
}
