// Checks two versions of a bank transfer. Both move the right amount, but one does more than that.
import onlychanged { Check }

data Account { id: Text, balance: Int, payments: Int = 0, is_frozen: Bool = false, seen: Int = 0 }

const opening: List<Account> = [
  Account { id: "ann", balance: 100 },
  Account { id: "bob", balance: 20 },
  Account { id: "eve", balance: 5, is_frozen: true },
]

fn transfer(edit accounts: List<Account>) {
  accounts[0].balance -= 30
  accounts[0].payments += 1
  accounts[0].seen = 1200
  accounts[1].balance += 30
}

fn careless_transfer(edit accounts: List<Account>) {
  transfer(edit accounts)
  accounts[0].payments += 1
  for edit account in accounts { account.is_frozen = false }
}

fn verify_transfer(action: fn(edit List<Account>)) {
  var accounts = copy opening
  action(edit accounts)

  var check = Check.of_lists(opening, accounts, account => account.id)
  balance = check.number("balance", account => account.balance)
  payments = check.number("payments", account => account.payments)
  seen = check.number("seen", account => account.seen)

  check.expects_opposite("Ann pays Bob", balance.at("ann").fell(), balance.at("bob"))
  check.expects("the payment is counted", payments.at("ann").by(1))
  check.allows(seen.rose())
  check.verify()
}

fn main() {
  verify_transfer(transfer)
  Console.print("transfer passed")

  verify_transfer(careless_transfer) catch mismatch {
    Console.print("careless_transfer failed:\n{mismatch}")
  }
}
