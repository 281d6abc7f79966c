// The records that the other tests check.

import onlychanged { Check }

pub data Account { id: Text, balance: Int, owner: Text = "someone" }

pub fn accounts(balances: [(Str, Int)]) -> List<Account> {
  balances.map(((id, balance)) => Account { id, balance })
}

pub fn check_balances(before: [(Str, Int)], after: [(Str, Int)]) -> Check<Text, Account> {
  Check.of_lists(accounts(before), accounts(after), account => account.id)
}
