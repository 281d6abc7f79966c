// Runs totals on 100,000 changes, right and wrong, where a search would take minutes or worse.
import onlychanged { Check, Selection }
import ./support/reports { confirm_counts }

data Account { balance: Int, book: Int }

const payments = 25_000
const legs = 4

// What else is expected, beside the total.
type Rival =
  | nothing
  | named_records
  | named_links
  | clashing_names
  | short_names
  | short_of_rises
  | named_totals
  | totals_across_books
  | half_the_books
  | any_transfers
  | any_rise

// Each payment is two transfers in one book. If it isn't right, the last payment gains 1.
fn ledger(books: Int, is_right: Bool) -> Check<Int, Account> {
  var before = Map<Int, Account>(), after = Map<Int, Account>()
  for key in 0..payments * legs {
    book = key / legs % books
    amount = 10 * (key / 2 + 1)
    before[key] = Account { balance: 0, book }
    after[key] = Account { balance: if key % 2 == 0 { -amount } else { amount }, book }
  }

  if not is_right { after[payments * legs - 1].balance += 1 }
  Check(before, after)
}

// Most rivals take the first half of the records.
fn declare(edit check: Check<Int, Account>, balance: Selection<Int, Account>, rival: Rival) {
  half = payments * legs / 2
  match rival {
    :nothing => {}
    :named_records => for key in 0..half { check.expects("{key}", balance.at(key)) }
    :short_names => for key in 0..half { check.expects("{key}", balance.at(key), times: 2) }
    :short_of_rises => check.expects("rises", balance.rose(), half + 1)
    :named_links | :clashing_names => {
      for key in 0..half by 2 {
        check.expects_opposite("{key}", balance.at(key), balance.at(key + 1))
        if rival is :clashing_names {
          check.expects_opposite("{key} again", balance.at(key), balance.at(key + 1))
        }
      }
    }
    :named_totals => {
      for key in 0..half by legs {
        check.expects_total("{key}", List.filled_by(legs, leg => balance.at(key + leg)), 0)
      }
    }
    :totals_across_books => {
      // Each has the second transfer's payee in one payment, and the first's payer in the next.
      for key in legs - 1..half by legs {
        check.expects_total("{key}", [balance.at(key), balance.at(key + 1)], -10)
      }
    }
    :half_the_books =>
      check.expects_total("half", [balance.matching(change => change.key < half)], 0)
    :any_transfers => check.expects_opposite("transfers", balance, balance, half / 2)
    :any_rise => check.expects("a rise", balance.rose())
  }
}

fn confirm(
  rival: Rival,
  books: Int,
  is_right: Bool,
  unmet: Size,
  side_effects: Size,
  target: Int = 0,
) {
  var check = ledger(books, is_right)
  balance = check.number("balance", account => account.balance)
  declare(edit check, balance, rival)
  if books == 1 {
    check.expects_total("books", [balance], target)
  } else {
    check.expects_total_by("books", [balance], target, account => account.book)
  }

  scenario = "{rival}, {books} books, {if is_right { "right" } else { "wrong" }}, target {target}"
  confirm_counts(scenario, check.report(), unmet, side_effects)
}

fn main() {
  confirm(:nothing, 1, true, unmet: 0, side_effects: 0)
  confirm(:nothing, 1, false, unmet: 1, side_effects: 100_000)
  confirm(:nothing, 5000, true, unmet: 0, side_effects: 0)
  confirm(:nothing, 5000, false, unmet: 1, side_effects: 20)
  confirm(:nothing, 5000, true, unmet: 1, side_effects: 100_000, target: 1)

  // Of the last book's five payments, two are in the first half.
  for rival in [Rival.named_records, :named_links, :clashing_names, :named_totals] {
    clashes: Size = if rival is :clashing_names { 25_000 } else { 0 }
    confirm(rival, 1, true, unmet: clashes, side_effects: 0)
    confirm(rival, 1, false, unmet: clashes + 1, side_effects: 50_000)
    confirm(rival, 5000, true, unmet: clashes, side_effects: 0)
    confirm(rival, 5000, false, unmet: clashes + 1, side_effects: 12)
  }

  // These fall short, and keep what they found.
  confirm(:short_names, 1, true, unmet: 50_000, side_effects: 0)
  confirm(:short_names, 1, false, unmet: 50_001, side_effects: 50_000)
  confirm(:short_of_rises, 1, true, unmet: 2, side_effects: 50_000)

  // That leaves every book off, with three quarters of the changes.
  confirm(:totals_across_books, 5000, true, unmet: 1, side_effects: 75_000)

  // These are broad, but take nothing from the sum, or just one change.
  for rival in [Rival.half_the_books, :any_transfers] {
    confirm(rival, 1, true, unmet: 0, side_effects: 0)
    confirm(rival, 1, false, unmet: 1, side_effects: 50_000)
  }

  confirm(:any_rise, 1, true, unmet: 0, side_effects: 0, target: -250_000)
  confirm(:any_rise, 1, true, unmet: 1, side_effects: 99_999, target: -250_001)
}
