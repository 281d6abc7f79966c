// The records that the other tests check.

import onlychanged { Check, DuplicateKey }
import sim
import tasks

pub data Account { id: Text, balance: Int, owner: Text = "someone" }

pub fn accounts(balances: [(Str, Int)]) -> List<Account> {
  balances.map(((id, balance)) => Account { id, balance })
}

pub fn compare(before: [(Str, Int)], after: [(Str, Int)]) -> Check<Text, Account> {
  Check.of_lists(accounts(before), accounts(after), account => account.id)
}

pub fn expect_panic(misuse: concurrent fn() fails DuplicateKey) {
  sim.allow_panics(1)
  expect tasks.isolated(misuse) fails tasks.StopReport { .. }
}
