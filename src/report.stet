// What a check found.

import big { Integer }
import ./assignment { Expectation }
import ./audit
import ./balancing
import ./change { Change, Whole }
import ./coverage { Limit }
import ./pattern { Group, meets }
import ./total { Total }

// A claimed change has the index of its expectation in the report's outcomes.
pub type Fate = claimed(Size) | allowed | side_effect

pub data Finding<K, Row> { change: Change<K, Row>, fate: Fate }

// How many changes an expectation asked for and got. For a link, these count groups of changes.
// A total is expected once, and found once if it's met.
pub data Outcome {
  label: Text,
  expected: Size,
  found: Size,
  target: Whole? = none,  // What it should add up to, if it's a total.
  sums: List<Sum> = [],   // A total's groups that are off, sorted by `group`.
}

// The sum of a total's changes that nothing claimed, in one group. The group is as it's printed, or
// none if the total has no groups.
pub data Sum { group: Text?, amount: Integer }

pub data Report<K: Copy, Row: Copy> {
  outcomes: List<Outcome>,  // One for each expectation, in the order that they were declared.
  findings: List<Finding<K, Row>>,  // One for each change.
}

// Shares the changes out among the expectations, and settles the fate of each. `is_allowed` says
// which are allowed without a limit.
pub fn judge<K: Copy, Row: Copy>(
  changes: [Change<K, Row>],
  is_allowed: [Bool],
  limits: [Limit],
  expectations: [Expectation],
) -> Report<K, Row> {
  require is_allowed.size == changes.size
  proved require every expectation in expectations {
    expectation.total is none or expectation.times == 1
  }

  claim result.findings.size == changes.size and every id, finding in result.findings {
    identical(finding.change, changes[id]) and match finding.fate {
      :claimed(index) => index < expectations.size
      :allowed => is_allowed[id] or any limit in limits { limit.changes.has(id) }
      :side_effect => not is_allowed[id]
    }
  }

  claim result.outcomes.size == expectations.size and every index, outcome in result.outcomes {
    outcome.label == expectations[index].label
      and outcome.found <= outcome.expected
      and outcome.expected == expectations[index].times
  }

  claim result.is_backed_by(expectations)
  claim result.shows_groups_for(expectations)
  claim result.balances(expectations)
  claim any shares: List<List<Int>> {
    result.keeps_to(limits, shares) and every id, finding in result.findings {
      if finding.fate is :allowed { audit.is_in(shares, id) != is_allowed[id] }
    }
  }

  others = assignment.assign(expectations, is_allowed)
  claims = balancing.balance(expectations, others, is_allowed, limits)
  claimants = audit.claimants(expectations, claims, changes.size)
    else panic("the search made an invalid assignment")

  outcomes = List.filled_by(expectations.size, index => {
    outcome_of(expectations[index], index, claims[index].size, claimants)
  })

  is_left = List.filled_by(changes.size, id => claimants[id] is none and not is_allowed[id])
  shares = coverage.share_out(limits, is_left)
  covered = audit.covered(limits, shares, is_left) else panic("a limit covered the wrong changes")

  findings = List.filled_by(changes.size, id => {
    Finding { change: changes[id], fate: fate(claimants[id], is_allowed[id] or covered.has(id)) }
  })

  report = Report { outcomes, findings }
  prove every index, expectation in expectations {
    report.counts(claims[index], index, expectation)
  }

  prove every id, finding in report.findings {
    if finding.fate is :claimed(index) {
      any group in claims[index] { group.has(id) }
    }
  } by {
    if finding.fate is :claimed(index) { prove claims[index].flatten().has(id) }
  }

  prove report.keeps_to(limits, shares)
  prove report.owners() == claimants
  prove every index, groups in claims {
    if groups.size > 0 { report.gives(groups[0], index) }
  }

  report
}

fn outcome_of(
  expectation: Expectation,
  index: Size,
  group_count: Size,
  owners: [Size?],
) -> Outcome {
  claim result.label == expectation.label and result.expected == expectation.times
  claim if expectation.total is some(total) {
    audit.is_balanced(total, index, owners)
      and result.found == if is_met(total, index, owners) { 1 } else { 0 }
  } else {
    result.found == group_count
  }

  var outcome = Outcome {
    label: expectation.label,
    expected: expectation.times,
    found: group_count,
  }

  total = expectation.total else return outcome
  if not audit.adds_up(total, index, owners) { panic("the search made an invalid total") }

  outcome.found = if total.is_met(owners, index) { 1 } else { 0 }
  outcome.target = total.target
  for group, sum in total.sums(owners, none) {
    if sum is some(amount) {
      outcome.sums.push(Sum { group: total.groups[group], amount })
    }
  }

  outcome.sums.sort_by(sum => sum.group else "")
  outcome
}

// Whether each total claims only whole groups that add up, and is shown as met just if it claims a
// change and leaves none of its terms unclaimed.
internal spec fn Report.balances(self, expectations: [Expectation]) -> Bool {
  every index, expectation in expectations {
    if expectation.total is some(total) {
      audit.is_balanced(total, index, @owners())
        and @outcomes.get(index) is some(outcome)
        and outcome.found == if is_met(total, index, @owners()) { 1 } else { 0 }
    }
  }
}

spec fn is_met(total: Total, index: Int, owners: [Size?]) -> Bool {
  (every term in total.terms { owners.get(term.change) is some(some(_)) })
    and any term in total.terms {
      owners.get(term.change) is some(some(owner)) and owner == index
    }
}

// Whether each limit has a share of its own changes that's no larger than it may be, which are
// shown as allowed and are in no other share. If one of its changes is a side effect, its share is
// full of earlier ones.
internal spec fn Report.keeps_to(self, limits: [Limit], shares: [List<Int>]) -> Bool {
  shares.size == limits.size
    and audit.has_no_repeats(shares.flatten())
    and every index, limit in limits {
      audit.is_within(shares[index], limit)
        and (every id in shares[index] {
          @findings.get(id) is some(finding) and finding.fate is :allowed
        })
        and every id in limit.changes {
          if @findings.get(id) is some(finding) and finding.fate is :side_effect {
            audit.is_full_before(shares[index], limit, id)
          }
        }
    }
}

// The expectation that claims each change, if one does.
internal spec fn Report.owners(self) -> [Size?] {
  @findings.map(finding => if finding.fate is :claimed(index) { some(index) } else { none })
}

// Whether each claimed change is in a group that meets its expectation, and each expectation that
// found anything has a whole group to show for it. That follows from `is_backed_by`, and is easier
// for a caller's proof to use.
internal spec fn Report.shows_groups_for(self, expectations: [Expectation]) -> Bool {
  (every id, finding in @findings {
    if finding.fate is :claimed(index) {
      expectations.get(index) is some(expectation)
        and any group: Group { meets(group, expectation.pattern) and group.has(id) }
    }
  })
    and every index, expectation in expectations {
      if @outcomes.get(index) is some(outcome) and outcome.found > 0 {
        any group: Group { meets(group, expectation.pattern) and @gives(group, index) }
      }
    }
}

spec fn Report.gives(self, group: [Int], index: Int) -> Bool {
  every id in group {
    @findings.get(id) is some(finding) and finding.fate is :claimed(owner) and owner == index
  }
}

// Whether each expectation found as many groups as the report says, among the changes that are
// shown as its own. A change has one fate, so it can't count for two expectations.
internal spec fn Report.is_backed_by(self, expectations: [Expectation]) -> Bool {
  every index, expectation in expectations {
    any groups: List<Group> { @counts(groups, index, expectation) }
  }
}

// Whether the groups meet the expectation, and hold each change that it claims once, and no other.
internal spec fn Report.counts(
  self,
  groups: [Group],
  index: Int,
  expectation: Expectation,
) -> Bool {
  0 <= index < @outcomes.size
    and (expectation.total is not none or @outcomes[index].found == groups.size)
    and audit.are_acceptable(groups, expectation)
    and (every id in groups.flatten() { 0 <= id < @findings.size })
    and every id, finding in @findings {
      groups.flatten().count(other => other == id)
        == if finding.fate is :claimed(owner) and owner == index { 1 } else { 0 }
    }
}

fn fate(claimant: Size?, is_allowed: Bool) -> Fate {
  if claimant is some(index) {
    :claimed(index)
  } else if is_allowed {
    :allowed
  } else {
    :side_effect
  }
}

pub fn Report.passed(self) -> Bool {
  claim result
    == (@outcomes.all(outcome => outcome.found == outcome.expected)
      and @findings.all(finding => finding.fate is :claimed(_) | :allowed))

  @unmet().is_empty() and @side_effects().is_empty()
}

pub fn Report.unmet(self) -> List<Outcome> {
  @outcomes.filter(outcome => outcome.found != outcome.expected)
}

// The changes that nothing permitted.
pub fn Report.side_effects(self) -> List<Change<K, Row>> {
  claim result.size == @findings.count(finding => finding.fate is :side_effect)
  claim every finding in @findings {
    finding.fate is :claimed(_) | :allowed
      or any change in result { identical(change, finding.change) }
  }

  @findings.filter(finding => finding.fate is :side_effect).map(finding => finding.change)
}

fn Outcome.lines(self) -> List<Text> {
  target = @target else return ["{@label} (found {@found} of {@expected})"]
  if @found == @expected { return ["{@label} (total is {target})"] }
  if @sums.is_empty() { return ["{@label} (found no changes)"] }
  @sums.map(sum => {
    group = if sum.group is some(name) { " for {name}" } else { "" }
    "{@label} (total{group} is {sum.amount}, expected {target})"
  })
}

Outcome is Shown {
  fn text(self) -> Text { @lines().join("\n") }
}

Report<K: Copy + Shown, Row: Copy> is Shown {
  fn text(self) -> Text {
    if @passed() { return "only the expected things changed" }
    unmet = @unmet().flat_map(outcome => outcome.lines()).map(line => "unmet: {line}")
    (unmet + @side_effects().map(change => "side effect: {change}")).join("\n")
  }
}
