// Compares whole checks with a model: rows come and go, have several fields of which some are
// unwatched or hidden, and are allowed by field or by record. The model works out the changes from
// README.md's rules, and uses nothing of the package's.

import onlychanged { Change, Check, Compared, Report, Selection }
import random { Rng }
import ./exhaustive { Cap, Demand, Puzzle }

// Every row has three fields. Accessors watch the first two as numbers, and the third as a value.
type Sort = public | private | nested | nested_private

data Public { a: Int, b: Int, c: Int }
type Private { a: Int, b: Int, c: Int }
data Nested<Inner> { a: Int, inner: Inner }
type Pair { b: Int, c: Int }
type Blind { b: Int, c: Int }

Blind is Equal {
  fn equals(self, _other: Blind) -> Bool { true }
}

table Sort.names(self) -> List<Text> {
  :public or :private        => ["a", "b", "c"]
  :nested or :nested_private => ["a", "inner.b", "inner.c"]
}

// A record's key is its position.
type World { sort: Sort, records: List<Record>, steps: List<Step> }
type Record { before: List<Int>?, after: List<Int>? }

// A field is also watched once another step uses it.
type Step = watch(Int) | allow(Pick) | limit(Pick, Size) | allow_record(Int) | trust | want(Rule)
type Rule { label: Text, relation: Relation, ends: List<Pick>, times: Size }
type Relation = alone | opposite | same_record
type Pick { what: What, filter: Filter }
type Filter = all | at(Int) | by(Int) | rose | fell | was(Int) | now(Int)

// What can happen to a record.
type What = seen(Int) | unseen(Int) | added | removed | unseen_whole | doubt
type Event { key: Int, what: What }

fn Event.number(self) -> Int {
  10 * @key + match @what {
    :seen(field) => field
    :unseen(field) => 3 + field
    :added => 6
    :removed => 7
    :unseen_whole => 8
    :doubt => 9
  }
}

fn Step.picks(self) -> List<Pick> {
  match self {
    :watch(field) => [Pick { what: :seen(field), filter: :all }]
    :allow(pick) | :limit(pick, _) => [pick]
    :want(rule) => rule.ends
    :allow_record(_) | :trust => []
  }
}

fn World.is_watched(self, field: Int) -> Bool {
  @steps.any(step => step.picks().any(pick => pick.what == :seen(field)))
}

fn World.what_happened(self, record: Record) -> List<What> {
  before = record.before else return if record.after is none { [] } else { [:added] }
  after = record.after else return [:removed]
  changed = [0, 1, 2].filter(field => before[field] != after[field])
  seen = changed.filter(field => @is_watched(field))
  unseen = changed.filter(field => not @is_watched(field))
  doubt: List<What> = if @steps.has(:trust) { [] } else { [:doubt] }
  rest: List<What> = match @sort {
    :public => unseen.map(What.unseen)
    :private if not seen.is_empty() => doubt
    :private => if changed.is_empty() { [] } else { [:unseen_whole] }
    :nested => {
      unseen.filter(field => field == 0).map(What.unseen)
        + if seen.any(field => field > 0) { doubt } else { [] }
    }
    :nested_private => {
      is_vouched_for = @steps.has(:trust) and seen.any(field => field > 0)
      unseen.filter(field => field == 0).map(What.unseen)
        + if changed.any(field => field > 0) and not is_vouched_for { [:unseen_whole] } else { [] }
    }
  }

  seen.map(What.seen) + rest
}

fn World.events(self) -> List<Event> {
  var events = List<Event>()
  for key, record in @records {
    for what in @what_happened(record) { events.push(Event { key, what }) }
  }

  events
}

// It's 0 for anything but a change to one of the two numbers.
fn World.amount(self, event: Event) -> Int {
  Record { before: some(before), after: some(after) } = @records[event.key] else return 0
  if event.what is :seen(field) and field < 2 { after[field] - before[field] } else { 0 }
}

fn World.selects(self, pick: Pick, event: Event) -> Bool {
  pick.what == event.what and match pick.filter {
    :all => true
    :at(key) => event.key == key
    :by(amount) => amount != 0 and @amount(event) == amount
    :rose => @amount(event) > 0
    :fell => @amount(event) < 0
    :was(a) => @records[event.key].before is some(row) and row[0] == a
    :now(b) => @records[event.key].after is some(row) and row[1] == b
  }
}

fn World.rules(self) -> List<Rule> {
  @steps.filter_map(step => if step is :want(rule) { rule } else { none })
}

fn World.puzzle(self) -> Puzzle {
  events = @events()
  amounts = Map.of(events, event => (event.number(), @amount(event)))
  demands = @rules().map(rule => {
    ends = rule.ends.map(pick => events.filter(event => @selects(pick, event)).map(Event.number))
    groups = exhaustive.groups(ends, group => match rule.relation {
      :alone => true
      :opposite => amounts[group[0]] != 0 and amounts[group[0]] == -amounts[group[1]]
      :same_record => group[0] / 10 == group[1] / 10
    })

    Demand { groups, times: rule.times }
  })

  allowed = events.filter(event => {
    @steps.any(
      step => step == :allow_record(event.key) or (step is :allow(pick) and @selects(pick, event))
    )
  })

  caps = @steps.filter_map(step => {
    :limit(pick, most) = step else return none
    Cap {
      mask: events.filter(event => @selects(pick, event)).sum(event => 1 << event.number()),
      most,
    }
  })

  Puzzle {
    changes: events.map(Event.number),
    allowed: allowed.sum(event => 1 << event.number()),
    caps,
    demands,
  }
}

// Declares the same check to the package, adding each accessor when it's first needed.
fn World.report<Row: Compared + Copy + Owned>(
  self,
  row_of: fn([Int]) -> Row,
  value_of: fn(Row, Int) -> Int,
) -> Report<Int, Row> {
  var before = Map<Int, Row>(), after = Map<Int, Row>()
  for key, record in @records {
    if record.before is some(values) { before[key] = row_of(values) }
    if record.after is some(values) { after[key] = row_of(values) }
  }

  var check = Check(before, after)
  var sources = Map<What, Selection<Int, Row>>()
  sources[:added] = check.added()
  sources[:removed] = check.removed()
  for step in @steps {
    for pick in step.picks() {
      if pick.what is :seen(field) and not sources.has(pick.what) {
        name = @sort.names()[field]
        sources[pick.what] = if field < 2 {
          check.number(name, row => value_of(row, field))
        } else {
          check.field(name, row => value_of(row, field))
        }
      }
    }

    ends = step.picks().map(pick => narrowed(sources[pick.what], pick.filter, value_of))
    match step {
      :watch(_) => {}
      :allow(_) => check.allows(ends[0])
      :limit(_, most) => check.allows(ends[0], most)
      :allow_record(key) => check.allows_record(key)
      :trust => check.trusts_accessors()
      :want(rule) => match rule.relation {
        :alone => check.expects(rule.label, ends[0], rule.times)
        :opposite => check.expects_opposite(rule.label, ends[0], ends[1], rule.times)
        :same_record =>
          check.expects_linked(rule.label, ends, pair => pair[0].key == pair[1].key, rule.times)
      }
    }
  }

  check.report()
}

fn narrowed<Row: Copy + Owned>(
  selection: Selection<Int, Row>,
  filter: Filter,
  value_of: fn(Row, Int) -> Int,
) -> Selection<Int, Row> {
  match filter {
    :all => selection
    :at(key) => selection.at(key)
    :by(amount) => selection.by(amount)
    :rose => selection.rose()
    :fell => selection.fell()
    :was(a) => selection.was(row => value_of(row, 0) == a)
    :now(b) => selection.now(row => value_of(row, 1) == b)
  }
}

fn World.number_of<Row>(self, change: Change<Int, Row>) -> Int {
  what: What = match change.kind {
    :added => :added
    :removed => :removed
    :number(name, _, _) | :value(name, _, _) =>
      :seen(@sort.names().find(name) else panic("no such field"))
    :unwatched("") if @sort is :private => :unseen_whole
    :unwatched("inner") if @sort is :nested_private => :unseen_whole
    :unwatched(name) => :unseen(@sort.names().find(name) else panic("no such field"))
    :hidden => :doubt
  }

  Event { key: change.key, what }.number()
}

fn World.judged<Row: Copy>(self, report: Report<Int, Row>) -> Text {
  @puzzle().expect_agreement(report, change => @number_of(change))
  "{report}"
}

// Returns the report's text.
fn World.expect_agreement(self) -> Text {
  match @sort {
    :public => @judged(
      @report(v => Public { a: v[0], b: v[1], c: v[2] }, (row, at) => [row.a, row.b, row.c][at])
    )
    :private => @judged(
      @report(v => Private { a: v[0], b: v[1], c: v[2] }, (row, at) => [row.a, row.b, row.c][at])
    )
    :nested => @judged(
      @report(
        v => Nested { a: v[0], inner: Blind { b: v[1], c: v[2] } },
        (row, at) => [row.a, row.inner.b, row.inner.c][at],
      )
    )
    :nested_private => @judged(
      @report(
        v => Nested { a: v[0], inner: Pair { b: v[1], c: v[2] } },
        (row, at) => [row.a, row.inner.b, row.inner.c][at],
      )
    )
  }
}

fn random_record(edit rng: Rng) -> Record {
  before = List.filled_by(3, _ => rng.below(2))
  after = before.map(value => value + [-2, -1, -1, 1, 1, 2, 0, 0, 0, 0, 0, 0][rng.below(12)])
  match rng.below(7) {
    0 => Record { before: none, after }
    1 => Record { before, after: none }
    else => Record { before, after }
  }
}

// Mostly selects `event`, and often others with it.
fn World.random_pick(self, edit rng: Rng, event: Event) -> Pick {
  filters: List<Filter> = [
    :all,
    :at(event.key),
    :by(rng.below(5) - 2),
    :rose,
    :fell,
    :was(rng.below(2)),
    :now(rng.below(2)),
  ]
  picks = filters.map(filter => Pick { what: event.what, filter })
  fitting = if rng.below(10) == 0 { picks } else { picks.filter(pick => @selects(pick, event)) }
  fitting[rng.below(fitting.size)]
}

// Its steps are drawn from what happened, or hardly any check would pass.
fn random_world(edit rng: Rng) -> World {
  var world = World {
    sort: Sort.all[rng.below(Sort.all.size)],
    records: List.filled_by(rng.below(6), _ => random_record(edit rng)),
    steps: [0, 1, 2].filter(_ => rng.below(4) > 0).map(Step.watch),
  }

  events = world.events().filter(event => event.what is :seen(_) | :added | :removed)
  for event in events {
    ends: List<Pick> =
      [event, events[rng.below(events.size)]].map(end => world.random_pick(edit rng, end))
    label = "rule {rng.below(3)}"
    times: Size = [0, 1, 1, 1, 1, 1, 1, 2][rng.below(8)]
    step: Step = match rng.below(12) {
      0..=3 => :want(Rule { label, relation: :alone, ends: [ends[0]], times })
      4 => :want(Rule { label, relation: :opposite, ends, times })
      5 => :want(Rule { label, relation: :same_record, ends, times })
      6..=8 => :allow(ends[0])
      9 => :allow_record(rng.below(6))
      else => continue
    }

    world.steps.push(step)
  }

  if rng.below(2) == 0 { world.steps.push(:trust) }
  rng.shuffle(edit world.steps)
  world
}

test "a whole check agrees with the model, in any order of declaration" (seed: u64) {
  var rng = random.new(seed)
  var world = random_world(edit rng)
  declared = world.expect_agreement()
  rng.shuffle(edit world.steps)
  expect world.expect_agreement().lines().sorted() == declared.lines().sorted()
}

test "it agrees on 3,000 worlds in which most allowances have limits" {
  set_time_limit(120s)
  var rng = random.new(4)
  for _ in 0..3000 {
    var world = random_world(edit rng)
    for edit step in world.steps {
      if step is :allow(pick) and rng.below(4) > 0 { step = :limit(pick, rng.below(3)) }
    }

    declared = world.expect_agreement()
    rng.shuffle(edit world.steps)
    expect world.expect_agreement().lines().sorted() == declared.lines().sorted()
  }
}

test "it agrees on 4,000 fixed worlds, which have every sort of verdict" {
  set_time_limit(120s)
  var rng = random.new(3), reports = List<Text>()
  for _ in 0..4000 {
    var world = random_world(edit rng)
    declared = world.expect_agreement()
    rng.shuffle(edit world.steps)
    expect world.expect_agreement().lines().sorted() == declared.lines().sorted()
    if world.events().size > 1 { reports.push(declared) }
  }

  for words in [
    "only the expected", "unmet", "added", "removed", " -> ", "a changed", ": changed", "hidden",
    "inner changed",
  ] {
    expect reports.count(report => report.contains(words)) > 50
  }
}
