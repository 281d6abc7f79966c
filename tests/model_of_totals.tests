// Compares checks that have totals with a model that tries every sharing. The model is written from
// the rules in NOTES.md and README.md, and uses nothing of the package's.

import onlychanged { Change, Check, Report, Selection }
import random { Rng }
import ./exhaustive { Cap, has }

data Row { a: Int?, b: Int?, currency: Int }

// A record's key is its position. Change 2k is record k's coming or going, or the change to its
// `a`, and 2k + 1 is the change to its `b`. A set of changes is a bit mask.
type World { records: List<Record>, allowed: Int, rules: List<Rule>, caps: List<Cap> = [] }
type Record { before: Row?, after: Row? }
type Rule { label: Text, sort: Sort, picks: List<Pick>, number: Int }
type Sort = alone | opposite | triple | total | grouped
type Source = a | b | added | removed

// A record is worth `rate` times its `a`, unless the rate is 0.
type Pick { source: Source, mask: Int, rate: Int }

fn Rule.is_total(self) -> Bool { @sort is :total | :grouped }

fn World.source_of(self, change: Int) -> Source? {
  record = @records[change / 2]
  before = record.before else return if change % 2 == 0 { :added } else { none }
  after = record.after else return if change % 2 == 0 { :removed } else { none }
  if change % 2 == 0 and before.a != after.a { return :a }
  if change % 2 == 1 and before.b != after.b { :b } else { none }
}

fn World.changes(self) -> List<Int> {
  List
    .filled_by(2 * @records.size, change => change)
    .filter(change => @source_of(change) is not none)
}

fn World.selected(self, pick: Pick) -> List<Int> {
  @changes().filter(change => @source_of(change) == pick.source and has(pick.mask, change))
}

fn World.amount(self, pick: Pick, change: Int) -> Int? {
  Record { before, after } = @records[change / 2]
  match pick.source {
    :a => (try after?.a) - (try before?.a)
    :b => (try after?.b) - (try before?.b)
    :added if pick.rate != 0 => pick.rate * (try after?.a)
    :removed if pick.rate != 0 => -pick.rate * (try before?.a)
    else => none
  }
}

type Term { change: Int, amount: Int, group: Int }

fn World.terms(self, rule: Rule) -> List<Term> {
  @changes().filter_map(change => {
    picks = rule.picks.filter(pick => @selected(pick).has(change))
    amount = try picks.filter_map(pick => @amount(pick, change)).first()
    record = @records[change / 2]
    currency = record.after?.currency else try record.before?.currency
    Term { change, amount, group: if rule.sort is :grouped { currency } else { 0 } }
  })
}

// The sum of each group's terms in the mask, if it has any.
fn sums(terms: [Term], mask: Int) -> Map<Int, Int> {
  var by_group = Map<Int, Int>()
  for term in terms {
    if has(mask, term.change) { by_group.get_or_insert(term.group, 0) += term.amount }
  }

  by_group
}

fn are_a_triple(keys: [Int]) -> Bool { keys[0] < keys[1] < keys[2] and keys.sum() % 3 != 1 }

// Each set of changes that meets a rule once, if it isn't a total.
fn World.groups(self, rule: Rule) -> Set<Int> {
  exhaustive.groups(rule.picks.map(pick => @selected(pick)), tuple => match rule.sort {
    :opposite => @amount(rule.picks[0], tuple[0]) is some(amount)
      and amount != 0
      and @amount(rule.picks[1], tuple[1]) == -amount
    :triple => are_a_triple(tuple.map(change => change / 2))
    else => true
  })
}

// Each set of changes that a rule might claim, and the number of groups in it.
fn World.options(self, rule: Rule) -> Map<Int, Int> {
  var options = Map.of_pairs([(0, 0)])
  if rule.is_total() {
    terms = @terms(rule)
    for term in terms {
      for mask in options.keys() { options[mask | (1 << term.change)] = 0 }
    }

    return options.filter((mask, _) => sums(terms, mask).all((_, sum) => sum == rule.number))
  }

  groups = @groups(rule)
  for count in 0..rule.number {
    for mask in options.filter((_, found) => found == count).keys() {
      for group in groups {
        if (mask & group) == 0 { options[mask | group] = count + 1 }
      }
    }
  }

  options
}

fn World.breadth(self, rule: Rule) -> Int {
  if rule.is_total() { return @terms(rule).size }
  groups = @groups(rule)
  @changes().count(change => groups.any(group => has(group, change)))
}

// The rank of a sharing, where less is better, and the report's lines about what's unmet.
type Verdict { rank: List<Int>, lines: List<Text> }

// Every sharing that's allowed, as the changes that each rule claims.
fn World.sharings(self) -> Map<List<Int>, Verdict> {
  options = @rules.map(rule => @options(rule))
  var sharings: List<List<Int>> = [[]]
  for choices in options {
    sharings = sharings.flat_map(masks => {
      choices.keys().filter(mask => (mask & masks.sum()) == 0).map(mask => masks + [mask])
    })
  }

  terms = @rules.map(rule => @terms(rule))
  needed = @changes().filter(change => not has(@allowed, change))
  coverable = exhaustive.coverable(needed, @caps)
  order = List
    .filled_by(@rules.size, index => index)
    .sorted_by(index => { (@breadth(@rules[index]), @rules[index].label[..]) })

  totals = order.filter(index => @rules[index].is_total())
  others = order.filter(index => not @rules[index].is_total())

  Map.of_pairs(sharings.filter_map(masks => {
    unclaimed = ~masks.sum()
    var lines = List<List<Text>>(), shortfalls = List<Int>()
    for index, rule in @rules {
      found = options[index][masks[index]]
      shortfalls.push(if rule.is_total() { 0 } else { rule.number - found })
      lines.push(try rule.lines(terms[index], masks[index], found, unclaimed))
    }

    // The others find what they would with no totals, before any total is considered.
    rank = others.map(index => min(lines[index].size, 1))
      + others.map(index => shortfalls[index])
      + totals.map(index => min(lines[index].size, 1))
      + [exhaustive.fewest_uncovered(unclaimed & needed.sum(change => 1 << change), coverable)]
    (masks, Verdict { rank, lines: lines.flatten() })
  }))
}

// It's none if a total leaves out part of a group that it claims, or leaves one that adds up.
fn Rule.lines(self, terms: [Term], claimed: Int, found: Int, unclaimed: Int) -> List<Text>? {
  if not @is_total() {
    return if found == @number { [] } else { ["unmet: {@label} (found {found} of {@number})"] }
  }

  off = sums(terms, unclaimed)
  if off.any((group, sum) => sum == @number or sums(terms, claimed).has(group)) { return none }
  if off.is_empty() and claimed == 0 { return ["unmet: {@label} (found no changes)"] }
  off.keys().sorted().map(group => {
    name = if @sort is :grouped { " for {group}" } else { "" }
    "unmet: {@label} (total{name} is {off[group]}, expected {@number})"
  })
}

fn number_of(change: Change<Int, Row>) -> Int {
  2 * change.key + if change.kind is :number("b", _, _) | :value("b", _, _) { 1 } else { 0 }
}

// A cap's changes all have one source.
fn World.cap_source(self, cap: Cap) -> Source? {
  @source_of(try @changes().first_where(change => has(cap.mask, change)))
}

fn World.report(self, accessors: [Source]) -> Report<Int, Row> {
  var before = Map<Int, Row>(), after = Map<Int, Row>()
  for key, record in @records {
    if record.before is some(row) { before[key] = row }
    if record.after is some(row) { after[key] = row }
  }

  var check = Check(before, after), sources = Map<Source, Selection<Int, Row>>()
  for source in accessors {
    sources[source] = match source {
      :a => check.number("a", row => row.a.map(n => i128(n)))
      :b => check.number("b", row => row.b.map(n => i128(n)))
      :added => check.added()
      :removed => check.removed()
    }

    check.allows(sources[source].matching(change => has(@allowed, number_of(change))))
    for cap in @caps {
      if @cap_source(cap) == source {
        check.allows(sources[source].matching(change => has(cap.mask, number_of(change))), cap.most)
      }
    }
  }

  for rule in @rules {
    picks = rule.picks.map(pick => {
      selection = sources[pick.source].matching(change => has(pick.mask, number_of(change)))
      if pick.source is :a | :b or pick.rate == 0 { return selection }
      selection.worth(row => i128(pick.rate * (try row.a)))
    })

    Rule { label, number, .. } = rule
    match rule.sort {
      :alone => check.expects(label, picks[0], number)
      :opposite => check.expects_opposite(label, picks[0], picks[1], number)
      :triple =>
        check.expects_linked(label, picks, legs => are_a_triple(legs.map(leg => leg.key)), number)
      :total => check.expects_total(label, picks, number)
      :grouped => check.expects_total_by(label, picks, number, row => row.currency)
    }
  }

  check.report()
}

// Returns the report's text.
fn World.expect_agreement(self) -> Text {
  report = @report(Source.all)
  masks = List.filled_by(@rules.size, index => {
    report.findings
      .filter(finding => finding.fate == :claimed(index))
      .sum(finding => 1 << number_of(finding.change))
  })

  sharings = @sharings()
  verdict = sharings.get(masks) else panic("the rules don't allow that sharing")
  expect sharings.all((_, other) => verdict.rank <= other.rank)
  expect report.side_effects().size == verdict.rank.last()
  exhaustive.expect_first_covered(report, @allowed, @caps, number_of)
  expect report.passed() == verdict.rank.all(fault => fault == 0)

  text = "{report}"
  expect text.lines().filter(line => line.starts_with("unmet")).map(line => Text(line))
    == verdict.lines
  if report.unmet().count(outcome => outcome.target is not none) == 1 {
    expect sharings.all(
      (_, other) => other.rank != verdict.rank or other.lines.size >= verdict.lines.size
    )
  }

  text
}

fn random_record(edit rng: Rng) -> Record {
  before = Row { a: rng.below(4), b: 0, currency: rng.below(3) }
  a = if rng.below(12) == 0 { none } else { some(rng.below(6) - 1) }
  after = Row { ..before, a, b: [0, 0, 0, 1, -1][rng.below(5)] }
  match rng.below(8) {
    0 => Record { before: none, after }
    1 => Record { before, after: none }
    else => Record { before, after }
  }
}

// A total's number is mostly the sum of some of its terms, or hardly any would be met.
fn World.random_rule(self, edit rng: Rng, label: Str, sort: Sort) -> Rule {
  masks = 1 << (2 * @records.size)
  rate = [0, 1, 1, 2][rng.below(4)]
  sources: List<Source> = if sort is :total | :grouped {
    Source.all.filter(source => source is :a or rng.below(3) > 0)
  } else {
    List.filled_by(Int(sort) + 1, _ => if rng.below(3) > 0 { :a } else { Source.all[rng.below(4)] })
  }

  picks = sources.map(source => {
    mask =
      [masks - 1, masks - 1, rng.below(masks), 3 << (2 * rng.below(@records.size))][rng.below(4)]
    Pick { source, mask, rate }
  })

  var rule = Rule { label, sort, picks, number: [0, 1, 1, 1, 1, 2, 2, 3][rng.below(8)] }
  if rule.is_total() {
    some_sums = sums(@terms(rule), rng.below(masks) | rng.below(masks)).values()
    rule.number = if rng.below(4) > 0 and some_sums.first() is some(sum) { sum } else { 0 }
  }

  rule
}

fn random_world(edit rng: Rng) -> World {
  records = List.filled_by(1 + rng.below(7), _ => random_record(edit rng))
  masks = 1 << (2 * records.size)
  var world = World { records, allowed: [0, rng.below(masks), masks - 1][rng.below(3)], rules: [] }
  for index in 0..1 + rng.below(4) {
    sort = Sort.all[if index == 0 { 3 + rng.below(2) } else { [0, 0, 1, 2, 3, 3, 4][rng.below(7)] }]
    world.rules.push(world.random_rule(edit rng, "rule {rng.below(9)}{index}", sort))
  }

  world
}

// It has limited allowances in place of most of what would be allowed.
fn limited_world(edit rng: Rng) -> World {
  var world = random_world(edit rng)
  masks = 1 << (2 * world.records.size)
  world.allowed &= rng.below(masks) & rng.below(masks)
  for _ in 0..1 + rng.below(3) {
    source: Source = if rng.below(4) > 0 { :a } else { Source.all[rng.below(4)] }
    selected = world.selected(Pick { source, mask: rng.below(masks) | rng.below(masks), rate: 0 })
    world.caps.push(Cap { mask: selected.sum(change => 1 << change), most: rng.below(3) })
  }

  world
}

// Small totals and their rivals each have a few of ten changes, so it's limits that connect them.
fn scattered_world(edit rng: Rng) -> World {
  records = List.filled_by(10, _ => {
    before = Row { a: 0, b: 0, currency: rng.below(2) }
    Record { before, after: Row { ..before, a: 1 + rng.below(2) } }
  })

  rules = List.filled_by(2 + rng.below(4), index => {
    mask = [0b101, 0b10101, 0b1010101][rng.below(3)] << (2 * rng.below(9))
    sort = Sort.all[[0, 0, 0, 3, 4][rng.below(5)]]
    number = if sort is :alone { 1 } else { 1 + rng.below(3) }
    Rule { label: "rule {index}", sort, picks: [Pick { source: :a, mask, rate: 0 }], number }
  })

  caps =
    List.filled_by(1 + rng.below(4), _ => Cap { mask: rng.below(1 << 20), most: 1 + rng.below(3) })
  World { records, allowed: 0, rules, caps }
}

test "a check with totals agrees with the model" (seed: u64) {
  var rng = random.new(seed)
  _ = random_world(edit rng).expect_agreement()
}

test "it agrees on 4,000 fixed worlds, which have every sort of verdict" {
  set_time_limit(120s)
  var rng = random.new(1)
  reports = List.filled_by(4000, _ => random_world(edit rng).expect_agreement())
  for words in ["only the expected", "total is", "total for", "no changes", "found 1 of", "side"] {
    expect reports.count(report => report.contains(words)) > 100
  }
}

test "it agrees on 8,000 worlds with limits, in any order of declaration" {
  set_time_limit(120s)
  is_scattered = each(false, true)
  var rng = random.new(3), passes = 0
  for _ in 0..4000 {
    var world = if is_scattered { scattered_world(edit rng) } else { limited_world(edit rng) }
    declared = world.expect_agreement()
    if declared.contains("only the expected") { passes += 1 }

    rng.shuffle(edit world.rules)
    rng.shuffle(edit world.caps)
    expect "{world.report(Source.all.reversed())}".lines().sorted() == declared.lines().sorted()
  }

  expect passes > 40
}

test "no order of declaration changes a line of the report, even where labels are the same" {
  set_time_limit(120s)
  var rng = random.new(2)
  for _ in 0..3000 {
    var world = random_world(edit rng)
    for edit rule in world.rules { rule.label = "rule" }

    declared = "{world.report(Source.all)}"
    rng.shuffle(edit world.rules)
    for edit rule in world.rules {
      if rule.is_total() { rng.shuffle(edit rule.picks) }
    }

    expect "{world.report(Source.all.reversed())}".lines().sorted() == declared.lines().sorted()
  }
}
