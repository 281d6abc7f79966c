// Decides which of the changes that are left each limited allowance covers.
//
// Limits may overlap, so it's a matching that grows by one change at a time. A change that's
// covered stays covered, but may move to another limit to make room.

import graph { UnionFind }

// An allowance for at most `most` of these changes, which are all to one field.
pub data Limit { changes: List<Int>, most: Size, field: Text = "" }

// How many changes it could come to cover.
pub fn Limit.usable(self) -> Size { min(@most, @changes.size) }

// The limits that could still cover something if these changes didn't need them.
pub fn without(limits: [Limit], taken: Set<Int>) -> List<Limit> {
  limits
    .map(limit => Limit { ..limit, changes: limit.changes.filter(change => not taken.has(change)) })
    .filter(limit => limit.usable() > 0)
}

// What remains of the limits once each has covered what it can of the changes that aren't `open`
// and have no other limit. Nothing would be a better use of that room.
pub fn narrowed_to(limits: [Limit], open: Set<Int>) -> List<Limit> {
  var counts = Map<Int, Int>()
  for change in limits.flat_map(limit => limit.changes) { counts.increment(change) }

  limits.filter_map(limit => {
    changes = limit.changes.filter(change => open.has(change) or counts[change] > 1)
    Limit { ..limit, changes, most: try Size.of(limit.most - (limit.changes.size - changes.size)) }
  })
}

// Changes that have the same limits can stand in for each other, so they're only counted.
type Class { limits: List<Int>, covered: Int = 0, refused: Int = 0 }

// How many more changes a limit can cover, and how many of each class it has.
type Holder { room: Int, held: Map<Int, Int> = Map() }

// One change of a class goes to a limit, from another if it was covered already.
type Move { class: Int, from: Int? }

pub type Coverage {
  class_of: Map<Int, Int>,  // By change, for those that have a limit.
  classes: List<Class>,
  holders: List<Holder>,    // By limit.
  pub readonly room: Int,   // Of all the limits together.
  stuck: Set<Int> = Set(),  // The full limits where a refused change has looked for room.
}

// Returns the changes that each limit covers. Of those that are left, each in turn is covered if it
// can be together with the earlier ones, which also covers as many as any choice could.
pub fn share_out(limits: [Limit], is_left: [Bool]) -> List<List<Int>> {
  share(limits, List.filled_by(is_left.size, change => change).filter(change => is_left[change]))
}

// The same, given just the changes that are left.
pub fn share(limits: [Limit], left: [Int]) -> List<List<Int>> {
  var coverage = Coverage.new(limits), covered = List.filled(coverage.classes.size, List<Int>())
  for change in left {
    if coverage.cover(change) { covered[coverage.class_of[change]].push(change) }
  }

  coverage.holders.map(holder => {
    var own = List<Int>()
    for class, count in holder.held {
      own.append(covered[class].split_off(covered[class].size - count))
    }

    own
  })
}

pub fn Coverage.new(limits: [Limit]) -> Coverage {
  // A change tries its narrowest limit first, so that it seldom has to move.
  var by_change = Map<Int, List<Int>>(), numbers = Map<List<Int>, Int>()
  for index in List.filled_by(limits.size, at => at).sorted_by(at => limits[at].changes.size) {
    for change in limits[index].changes { by_change.get_or_insert(change, []).push(index) }
  }

  class_of = Map.of_pairs(by_change.map((change, own) => {
    next = numbers.size
    (change, numbers.get_or_insert(own, next))
  }))

  Coverage {
    class_of,
    classes: numbers.map((own, _) => Class { limits: own }),
    holders: limits.map(limit => Holder { room: limit.usable() }),
    room: limits.sum(limit => limit.usable()),
  }
}

// Begins by covering what it can of the limits' changes, other than these.
pub fn Coverage.of_all_but(limits: [Limit], others: Set<Int>) -> Coverage {
  var coverage = Coverage.new(limits)
  for change in coverage.class_of.keys() {
    if not others.has(change) { _ = coverage.cover(change) }
  }

  coverage
}

// It's the same for two changes that have the same limits, and none for one that has no limit.
pub fn Coverage.class(self, change: Int) -> Int? { @class_of.get(change) }

// Covers one more change, and returns false if no limit has room for it or can make any.
pub fn Coverage.cover(edit self, change: Int) -> Bool {
  class = @class_of.get(change) else return false
  var moves = Map<Int, Move>()
  var to = @find_room(class, edit moves) else {
    @stuck.extend(moves.keys())
    @classes[class].refused += 1
    return false
  }

  @classes[class].covered += 1
  @holders[to].room -= 1
  @room -= 1
  loop {
    move = moves[to]
    @holders[to].held.increment(move.class)
    to = move.from else return true
    @holders[to].release(move.class)
  }
}

// Undoes the latest `cover` of this change's class, and returns what that did. Any later calls have
// to be undone too, before the next `cover`.
pub fn Coverage.take_back(edit self, change: Int) -> Bool {
  number = @class_of.get(change) else return false
  edit class = @classes[number]

  // Once one of a class is refused, so is every later one.
  if class.refused > 0 {
    class.refused -= 1
    return false
  }

  limit = class.limits.first_where(limit => @holders[limit].held.has(number))
    else panic("a covered change has a holder")
  class.covered -= 1
  @holders[limit].release(number)
  @holders[limit].room += 1
  @room += 1
  @stuck.clear()
  true
}

// Whether each of this change's limits is stuck.
pub fn Coverage.is_stuck(self, change: Int) -> Bool {
  @classes[@class_of[change]].limits.all(limit => @stuck.has(limit))
}

// How many changes of a class are covered. These counts decide what else can be.
pub fn Coverage.covered(self, class: Int) -> Int { @classes[class].covered }

// How many changes have a limit, and found no room.
pub fn Coverage.refused(self) -> Int { @classes.sum(class => class.refused) }

// For each class, a number that it shares with those that it competes with, however indirectly.
pub fn Coverage.circles(self) -> List<Size> {
  var sets = UnionFind.new()
  for class in @classes {
    for limit in class.limits { _ = sets.union(class.limits[0], limit) }
  }

  @classes.map(class => sets.find(class.limits[0]))
}

// Looks for the nearest limit that has room, and records the move that leads to each one it tries.
fn Coverage.find_room(self, class: Int, edit moves: Map<Int, Move>) -> Int? {
  if @try_limits(Move { class, from: none }, edit moves) is some(found) { return found }

  var next = 0
  while next < moves.size {
    from = moves.key_at(next)
    next += 1
    for held, _ in @holders[from].held {
      if @try_limits(Move { class: held, from }, edit moves) is some(found) { return found }
    }
  }

  none
}

fn Coverage.try_limits(self, move: Move, edit moves: Map<Int, Move>) -> Int? {
  for limit in @classes[move.class].limits {
    if @stuck.has(limit) or moves.has(limit) { continue }
    moves[limit] = move
    if @holders[limit].room > 0 { return limit }
  }

  none
}

fn Holder.release(edit self, class: Int) {
  @held[class] -= 1
  if @held[class] == 0 { @held.swap_remove(class) }
}
