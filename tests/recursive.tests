// Rows that hold a value of a recursive type. A slow comparison fails these by their time limit.

import onlychanged { Check }
import random
import ./helpers { one_row, unseen }

data Comment { text: Text = "hi", likes: Int = 0, replies: List<Comment> = [] }
data Post { id: Int = 1, comments: List<Comment> }

// Each comment is the only reply to the one before, and the last has these likes.
fn thread(size: Size, likes: Int) -> Post {
  var comment = Comment { likes }
  for _ in 1..size { comment = Comment { replies: [comment] } }
  Post { comments: [comment] }
}

test "with trust, a like at the end of a long thread is reported" {
  size = each(30, 200)
  var check = Check.of_lists([thread(size, 0)], [thread(size, 1)], post => post.id)
  check.trusts_accessors()
  expect "{check.report()}" == unseen("comments")
}

type History = start | entry(amount: Int, earlier: History)
data Account { id: Int = 1, history: History }

fn account(entries: Size) -> Account {
  var history = History.start
  for amount in 0..entries { history = :entry(amount, history) }
  Account { history }
}

test "one more entry in a long history can be expected" {
  var check = Check.of_lists([account(8000)], [account(8001)], row => row.id)
  check.expects("logged", check.field("history", row => row.history))
  check.verify()
}

data Log { history: History }

// The lines about a history in which every amount goes from 0 to 1.
fn lines_for_rises(entries: Size) -> List<Text> {
  var before = History.start, after = History.start
  for _ in 0..entries {
    before = :entry(0, before)
    after = :entry(1, after)
  }

  report = one_row(Log { history: before }, Log { history: after }).report()
  "{report}".lines().map(line => Text(line))
}

test "a recursive field gets one line once it differs in more than ten places" {
  expect lines_for_rises(11)
    == List.filled_by(11, depth => unseen("history.{"earlier.".repeat(depth)}amount"))
  expect lines_for_rises(12) == [unseen("history.amount"), unseen("history.earlier")]
}

type Ledger = open(history: History) | closed(history: History)

test "a long history is compared when its row moves to another case" {
  size: Size = each(8000, 8001)
  (before, after) = (Ledger.open(account(8000).history), Ledger.closed(account(size).history))
  var check = Check.of_lists([before], [after], _ => 1)
  check.expects("closed", check.field("(case)", row => row is :closed(_)))
  if each(false, true) { check.trusts_accessors() }
  report = check.report()
  expect report.passed() == (size == 8000) and report.findings.size < 50
}

type Tree = leaf | node(left: Tree, value: Int, right: Tree)
data Index { tree: Tree }

fn tree(from: Int, to: Int, rise: Int) -> Tree {
  if from == to { return :leaf }
  middle = (from + to) / 2

  // allow(may-not-terminate): each level halves the range.
  :node(tree(from, middle, rise), middle + rise, tree(middle + 1, to, rise))
}

// Each finding holds a copy of both rows, so their number decides the memory.
test "a tree whose nodes all change doesn't get a finding for each" {
  (before, after) = (Index { tree: tree(0, 5000, 0) }, Index { tree: tree(0, 5000, 1) })
  var check = Check.of_lists([before], [after], _ => 1)
  check.allows_record(1)
  report = check.report()
  expect report.passed()
  expect report.findings.size < 50
}

data Node { value: Int, next: Link }
data Chain { id: Int = 1, first: Node }

// Each way for a node to hold the next.
type Link =
  | end
  | optional(Box<Node>?)
  | frozen(Frozen<Node>)
  | list(List<Node>)
  | array([Box<Node>; 1])
  | deque(Deque<Node>)
  | map(Map<Int, Node>)

type Holder = optional | frozen | list | array | deque | map

fn Holder.hold(self, take node: Node) -> Link {
  match self {
    :optional => :optional(Box.of(node))
    :frozen => :frozen(Frozen.of(node))
    :list => :list([node])
    :array => :array([Box.of(node)])
    :deque => :deque(Deque.of([node]))
    :map => :map(Map.of_pairs([(0, node)]))
  }
}

// It has one more node than holders, and `value_at` gives each one's value by its depth.
fn chain(holders: [Holder], value_at: fn(Int) -> Int) -> Chain {
  var node = Node { value: value_at(holders.size), next: :end }
  for depth, holder in reverse holders {
    node = Node { value: value_at(depth), next: holder.hold(node) }
  }

  Chain { first: node }
}

// They're all alike, or else mixed.
fn each_holders(size: Size) -> List<Holder> {
  var rng = random.new(1)
  if each(false, true) { return List.filled(size, each(Holder.all)) }
  List.filled_by(size, _ => Holder.all[rng.below(Holder.all.size)])
}

fn path_to(depth: Size, field: Str) -> Text { "first.{"next.".repeat(depth)}{field}" }

// Allows an accessor with this name that sees a change, so that it's the name that decides what's
// excused.
fn allow(edit check: Check<Int, Chain>, name: Str, before: Chain) {
  check.allows(check.field(name, row => row == before))
}

test "with trust, a deep change is excused just by its own accessor, however it's held" {
  holders = each_holders(200)
  before = chain(holders, _ => 0)
  after = chain(holders, depth => if depth == 200 { 1 } else { 0 })
  var check = Check.of_lists([before], [after], row => row.id)
  check.trusts_accessors()
  expect check.report().side_effects().size == 1

  name = path_to(each(0, 1, 100, 200), each("value", "next.size"))
  allow(edit check, name, before)
  expect check.report().side_effects().size == if name == path_to(200, "value") { 0 } else { 1 }
}

type Permission = nothing | record | field | near_field

test "a deep value that differs throughout gets a short report, however it's held or watched" {
  holders = each_holders(1000)
  before = chain(holders, _ => 0)
  var check = Check.of_lists([before], [chain(holders, _ => 1)], row => row.id)
  if each(false, true) { check.trusts_accessors() }
  permission = each(Permission.all)
  match permission {
    :nothing => {}
    :record => check.allows_record(1)
    :field => allow(edit check, "first", before)
    :near_field => allow(edit check, path_to(20, "value"), before)
  }

  report = check.report()
  expect report.passed() == (permission is :record | :field)
  expect report.findings.size < 50 and "{report}".size < 10_000
}

// A full tree in which the values at these paths are 1, and the rest are 0.
fn marked(path: Str, depth: Size, marks: [Text]) -> Tree {
  if depth == 0 { return :leaf }

  // allow(may-not-terminate): each level is shallower.
  :node(
    marked("{path}.left", depth - 1, marks),
    Int(marks.has("{path}.value")),
    marked("{path}.right", depth - 1, marks),
  )
}

fn holds(outer: Str, path: Str) -> Bool { "{path}.".starts_with("{outer}.") }

fn random_node(edit rng: random.Rng, depth: Size) -> Text {
  "tree" + List.filled_by(depth, _ => [".left", ".right"][rng.below(2)]).join("")
}

test "the lines about a tree hold all its damage, and nothing that an accessor saw" (seed: u64) {
  var rng = random.new(seed)
  marks =
    Set.of(List.filled_by(1 + rng.below(60), _ => random_node(edit rng, rng.below(6)) + ".value"))
  before = Index { tree: marked("tree", 6, []) }
  var check = Check.of_lists([before], [Index { tree: marked("tree", 6, marks.keys()) }], _ => 1)
  if rng.below(2) == 0 { check.trusts_accessors() }

  // The accessors are for some subtrees, and for none, half or all of the other values that
  // changed.
  share = rng.below(3)
  wanted = List.filled_by(rng.below(4), _ => random_node(edit rng, 1 + rng.below(3)))
    + marks.keys().filter(_ => rng.below(2) < share)
  var names = List<Text>()
  for name in wanted {
    if names.any(other => holds(other, name) or holds(name, other)) { continue }
    names.push(name)
    check.allows(check.field(name, row => row == before))
  }

  damage = marks.keys().filter(mark => not names.any(name => holds(name, mark)))
  listed = check.report().side_effects().map(change => {
    :unwatched(path) = change.kind else panic("every accessor is allowed")
    path
  })

  expect damage.all(path => listed.count(line => holds(line, path)) == 1)
  expect listed.all(line => damage.any(path => holds(line, path)))
  expect listed.all(line => not names.any(name => holds(line, name)))
  if damage.size <= 10 { expect listed.sorted() == damage.sorted() }
}
