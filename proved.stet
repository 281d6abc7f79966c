// Whole checks, as a tester would write them, with what a pass means for the rows themselves. The
// claims hold for any two states, and use none of the package's own terms, so they don't share a
// mistake with the claims in src/. Users can't import this file.

import ./onlychanged { Check }
import ./src/accessors { Accessors, is_part_of }
import ./src/comparison { Comparison }
import ./src/fields { Compared }

pub data Account { balance: Int, owner: Text }

// If it passes, that balance rose by exactly `amount`, and nothing else changed.
pub fn passes_deposit(
  before: Map<Int, Account>,
  after: Map<Int, Account>,
  key: Int,
  amount: Int,
) -> Bool {
  claim if result {
    every other: Int { before.has(other) == after.has(other) }
  }

  claim if result {
    before.get(key) is some(from)
      and after.get(key) is some(to)
      and to.balance == from.balance + amount
  }

  claim if result {
    every other, from in before {
      after.get(other) is some(to)
        and to.owner == from.owner
        and (other == key or to.balance == from.balance)
    }
  }

  var check = Check(before, after)
  balance = check.number("balance", account => account.balance)
  check.expects("deposit", balance.at(key).by(amount))
  report = check.report()
  spec accessors = Accessors { names: ["balance"] }

  prove if report.passed() {
    every finding in report.findings {
      finding.change.key == key and finding.change.kind is :number("balance", _, _)
    }
  }

  // No accessor speaks for the owner, so a difference there would be a finding of another kind.
  prove every other, from in before {
    if report.passed() and after.get(other) is some(to) {
      not Comparison(from, to, accessors).paths().has("owner")
    }
  }

  prove every other, from in before {
    if after.get(other) is some(to) and to.owner != from.owner { not report.passed() }
  } by {
    if after.get(other) is some(to) { fields_are_found(from, to, accessors) }
  }

  report.passed()
}

proof fn fields_are_found(a: Account, b: Account, accessors: Accessors) {
  claim Comparison(a, b, accessors).paths().has("balance") == (a.balance != b.balance)
  claim Comparison(a, b, accessors).paths().has("owner") == (a.owner != b.owner)
}

// If it passes, two different accounts changed, and the money that left one reached the other.
pub fn passes_transfer(
  before: Map<Int, Account>,
  after: Map<Int, Account>,
  payer: Int,
  payee: Int,
) -> Bool {
  claim if result {
    payer != payee
      and before.has(payer)
      and before.has(payee)
      and after.has(payer)
      and after.has(payee)
      and after[payer].balance < before[payer].balance
      and after[payer].balance + after[payee].balance
        == before[payer].balance + before[payee].balance
  }

  var check = Check(before, after)
  balance = check.number("balance", account => account.balance)
  check.expects_opposite("transfer", balance.at(payer).fell(), balance.at(payee))
  report = check.report()
  prove if report.passed() { report.outcomes[0].found == 1 }

  report.passed()
}

// One balance can't meet two expectations, whatever else is allowed.
pub fn passes_twice(before: Map<Int, Account>, after: Map<Int, Account>, key: Int) -> Bool {
  claim not result

  var check = Check(before, after)
  balance = check.number("balance", account => account.balance)
  check.expects("changes", balance.at(key))
  check.expects("rises", balance.at(key).rose())
  check.allows(balance)
  report = check.report()
  prove if report.passed() {
    report.outcomes[0].found == 1 and report.outcomes[1].found == 1
  }

  // Each expectation would have to claim the record's one change.
  prove if report.passed() {
    any finding in report.findings { finding.change.key == key and finding.fate is :claimed(0) }
  }

  prove if report.passed() {
    any finding in report.findings { finding.change.key == key and finding.fate is :claimed(1) }
  }

  report.passed()
}

// Books that balance never let money appear from nowhere, even if every balance is allowed to
// change.
pub fn passes_books(before: Map<Int, Account>, after: Map<Int, Account>) -> Bool {
  claim if result {
    any key, from in before { after.get(key) is some(to) and to.balance < from.balance }
  }

  var check = Check(before, after)
  balance = check.number("balance", account => account.balance)
  check.expects_total("books", [balance], 0)
  check.allows(balance)
  check.report().passed()
}

// Allowing two evictions never lets a third by, or a new record.
pub fn passes_evictions(before: Map<Int, Account>, after: Map<Int, Account>) -> Bool {
  claim if result {
    every a, _ in before {
      every b, _ in before {
        every c, _ in before {
          if a < b < c { after.has(a) or after.has(b) or after.has(c) }
        }
      }
    }
  }

  claim if result {
    every key, _ in after { before.has(key) }
  }

  var check = Check(before, after)
  check.allows(check.removed(), limit: 2)
  check.report().passed()
}

pub type Private { balance: Int, owner: Text }

// With private fields and no declaration, allowing the balance never lets the owner's change by.
pub fn passes_private(before: Map<Int, Private>, after: Map<Int, Private>) -> Bool {
  claim if result {
    every key, from in before { after.get(key) is some(to) and to.owner == from.owner }
  }

  var check = Check(before, after)
  check.allows(check.number("balance", account => account.balance))
  check.report().passed()
}

pub type Entity { id: Int, balance: Int, owner: Text }

Entity is Equal {
  fn equals(self, other: Entity) -> Bool { @id == other.id }
}

pub data Holder { inner: Entity }

// A change of balance fails the check, since == can't say whether the owner changed with it.
pub fn passes_nested(before: Map<Int, Holder>, after: Map<Int, Holder>) -> Bool {
  claim if result {
    every key, from in before {
      after.get(key) is some(to) and to.inner.balance == from.inner.balance
    }
  }

  var check = Check(before, after)
  check.allows(check.number("inner.balance", row => row.inner.balance))
  report = check.report()
  spec accessors = Accessors { names: ["inner.balance"] }
  prove if report.passed() {
    every finding in report.findings { finding.change.kind is :number("inner.balance", _, _) }
  }

  prove every key, from in before {
    if report.passed() and after.get(key) is some(to) {
      not Comparison(from, to, accessors).paths().has("inner")
    }
  }

  prove every key, from in before {
    if report.passed() and after.get(key) is some(to) {
      Comparison(from, to, accessors).paths().is_empty() and Compared.has_blind_spot(from, to)
    }
  } by {
    if after.get(key) is some(to) { inner_is_found_or_blind(from, to, accessors) }
  }

  report.passed()
}

proof fn inner_is_found_or_blind(a: Holder, b: Holder, accessors: Accessors) {
  claim if a.inner.id == b.inner.id {
    Comparison(a, b, accessors).paths().is_empty() and Compared.has_blind_spot(a, b)
  } else {
    Comparison(a, b, accessors).paths().has("inner")
  }
}

pub data Wallet { note: Text, inner: Private, other: Private }

// Trusting an accessor of one private record excuses no public field and no other record. It only
// excuses that one in a row where it saw a change.
pub fn passes_trusted(before: Map<Int, Wallet>, after: Map<Int, Wallet>) -> Bool {
  claim if result {
    every key, from in before {
      after.get(key) is some(to)
        and to.note == from.note
        and to.other == from.other
        and (to.inner.balance != from.inner.balance or to.inner.owner == from.inner.owner)
    }
  }

  var check = Check(before, after)
  check.allows(check.number("inner.balance", row => row.inner.balance))
  check.trusts_accessors()
  report = check.report()
  spec accessors = Accessors { names: ["inner.balance"], is_trusted: true }
  prove if report.passed() {
    every finding in report.findings { finding.change.kind is :number("inner.balance", _, _) }
  }

  prove if report.passed() {
    every finding in report.findings {
      before.get(finding.change.key) is some(from)
        and after.get(finding.change.key) is some(to)
        and to.inner.balance != from.inner.balance
    }
  }

  prove every key, from in before {
    if report.passed() and after.get(key) is some(to) {
      every path in Comparison(from, to, accessors).paths() {
        any finding in report.findings {
          finding.change.key == key
            and (path == ""
              or is_part_of(path, "inner.balance")
              or is_part_of("inner.balance", path))
        }
      }
    }
  }

  prove every key, from in before {
    if report.passed() and after.get(key) is some(to) {
      to.note == from.note
        and to.other == from.other
        and (to.inner.balance != from.inner.balance or to.inner.owner == from.inner.owner)
    }
  } by {
    if after.get(key) is some(to) { wallet_fields_are_found(from, to, accessors) }
  }

  report.passed()
}

proof fn wallet_fields_are_found(a: Wallet, b: Wallet, accessors: Accessors) {
  claim if a.note != b.note { Comparison(a, b, accessors).paths().has("note") }
  claim if a.inner != b.inner { Comparison(a, b, accessors).paths().has("inner") }
  claim if a.other != b.other { Comparison(a, b, accessors).paths().has("other") }
  claim not is_part_of("note", "inner.balance") and not is_part_of("inner.balance", "note")
  claim not is_part_of("other", "inner.balance") and not is_part_of("inner.balance", "other")
}

// Generic code is proved for the types and closures that it's given, so this gives some to the
// calls that the checks above don't make.
pub fn verify_the_rest(before: [Account], after: [Account]) {
  var check = Check.of_lists(before, after, account => account.owner)
  balance = check.field("balance", account => account.balance)
  ends = [check.added().now(account => account.balance > 0), check.removed()]
  check.expects_linked("renamed", ends, pair => pair[0].key.size == pair[1].key.size)
  check.allows(balance.was(account => account.balance < 0))
  opened = check.added().worth(account => account.balance)
  check.expects_total_by("by owner", [opened], 0, account => account.owner.size)
  check.allows_record("bank")
  check.trusts_accessors()
  check.verify()
}

pub type Order = pending(amount: Int, payer: Private) | paid(amount: Int, payer: Private)

// Likewise for a row that can move to another case. What it finds there is only tested.
pub fn verify_a_move(before: Map<Int, Order>, after: Map<Int, Order>) {
  var check = Check(before, after)
  check.allows(check.field("(case)", order => order is :paid(_, _)))
  check.verify()
}
