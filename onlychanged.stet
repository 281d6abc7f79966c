// Asserts how an action should change a set of keyed records, and flags every other difference as a
// side effect.
//
//     var check = Check.of_lists(before, after, account => account.id)
//     balance = check.number("balance", account => account.balance)
//     check.expects("one new account", check.added())
//     check.expects("Ann gains 3", balance.at("ann").by(3))
//     check.verify()

pub module

import ./src/change
import ./src/check
import ./src/fields
import ./src/keying
import ./src/report
import ./src/selection

// Two states, and the changes that are expected or allowed between them. Start here.
pub type Check<K, Row: Compared> = check.Check<K, Row>

// The changes that an expectation or an allowance is about.
pub type Selection<K, Row> = selection.Selection<K, Row>

// A record that was added or removed, or one field that differs.
pub type Change<K, Row> = change.Change<K, Row>
pub type Kind = change.Kind
pub type Whole = change.Whole

// What became of every change and every expectation.
pub type Report<K, Row> = report.Report<K, Row>
pub type Outcome = report.Outcome
pub type Sum = report.Sum
pub type Finding<K, Row> = report.Finding<K, Row>
pub type Fate = report.Fate

// What `Check.verify` fails with.
pub type Mismatch = check.Mismatch

// What `Check.of_lists` fails with.
pub type DuplicateKey = keying.DuplicateKey
pub type State = keying.State

// How a check looks into a row for fields that have no accessor.
pub trait Compared = fields.Compared
