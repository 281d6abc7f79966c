// Says whether there are changes enough for more groups, without starting again each time.
//
// It keeps a matching of changes to the patterns' ends, and moves them about to make room. Like the
// search's first step, it pools a pattern's ways. So what it refuses can't be had, and what it
// books can be if no pattern has a choice of ways.

import ./pattern { Pattern }

// One end of a pattern's groups.
type End {
  candidates: List<Int>,
  held: Set<Int> = Set(),
  unseen: Size = 0,  // The first candidate that it hasn't yet found taken.
  next: Size = 0,    // Where a search goes on from, so that it doesn't keep passing the same ones.
}

pub type Bookings {
  pub readonly counts: List<Size>,  // By pattern, how many groups are booked.
  pub readonly is_exact: Bool,
  capacities: List<Int>,     // By pattern, an upper bound on those.
  ends_of: List<List<Int>>,  // By pattern, indexes into `ends`.
  ends: List<End>,
  holders: Map<Int, Int> = Map(),  // By change, the end that has it.
  stuck: Set<Int> = Set(),         // Ends that hold all of each other's candidates.
}

pub fn Bookings.new(patterns: [Pattern], take capacities: List<Int>) -> Bookings {
  var ends = List<End>()
  ends_of = patterns.map(ways => {
    List.filled_by(ways.first()?.size else 0, end => {
      ends.push(End { candidates: ways.flat_map(way => way[end]) })
      ends.size - 1
    })
  })

  is_exact = patterns.all(ways => ways.size <= 1)
  Bookings { counts: List.filled(patterns.size, 0), is_exact, capacities, ends_of, ends }
}

// Books this many more groups, or else none. It returns whether it did.
pub fn Bookings.book(edit self, pattern: Size, count: Size) -> Bool {
  if count > @capacities[pattern] - @counts[pattern] { return false }

  @counts[pattern] += count
  for end in copy @ends_of[pattern] {
    if not @fill(end, @counts[pattern]) {
      @cancel(pattern, count)
      return false
    }
  }

  true
}

// Books as many more groups as it can that are fewer than `too_many`, and leave counts that pass.
// It returns how many.
pub fn Bookings.book_most(
  edit self,
  pattern: Size,
  too_many: Size,
  passes: fn([Size]) -> Bool,
) -> Size {
  earlier = @counts[pattern]
  var limit = too_many
  while limit > 1 {
    decreases limit

    step = limit / 2
    is_booked = @book(pattern, step)
    if is_booked and passes(@counts) {
      limit -= step
    } else {
      if is_booked { @cancel(pattern, step) }
      limit = step
    }
  }

  @counts[pattern] - earlier
}

pub fn Bookings.cancel(edit self, pattern: Size, count: Size) {
  @counts[pattern] -= count
  for end in @ends_of[pattern] {
    edit held = @ends[end].held
    if held.size > @counts[pattern] and @stuck.has(end) { @stuck = Set() }
    for at in reverse @counts[pattern]..held.size {
      change = held.key_at(at)
      held.swap_remove(change)
      @holders.swap_remove(change)
    }
  }
}

// Finds changes for an end until it has `size`, and returns whether it could.
//
// Within a round, each end tries each candidate just once, which may miss a way to make room. But a
// round that finds nothing has moved nothing, and so has missed none.
fn Bookings.fill(edit self, end: Size, size: Size) -> Bool {
  while @ends[end].held.size < size {
    if @stuck.has(end) { return false }

    var tries = Map<Int, Int>(), has_gained = false
    while @ends[end].held.size < size and @gain(end, edit tries) { has_gained = true }
    if not has_gained { @stuck.extend(tries.keys()) }
  }

  true
}

// Gives an end one more change. That's a free one, or one whose holder can gain another in its
// place.
fn Bookings.gain(edit self, root: Int, edit tries: Map<Int, Int>) -> Bool {
  // Each end that's been asked for a change, in order, and that change.
  var asked = Map<Int, Int>()
  loop {
    end = if asked.is_empty() { root } else { asked.key_at(asked.size - 1) }
    change = (@free_candidate(end) else @next_candidate(end, edit tries)) else {
      if asked.swap_remove(end) is none { return false }
      continue
    }

    if @holders.get(change) is some(holder) {
      if holder != root and not asked.has(holder) and not @stuck.has(holder) {
        asked[holder] = change
      }

      continue
    }

    var taker = root
    for giver, given in asked {
      @ends[giver].held.swap_remove(given)
      @hand(given, taker)
      taker = giver
    }

    @hand(change, taker)
    return true
  }
}

fn Bookings.hand(edit self, change: Int, end: Int) {
  @holders[change] = end
  @ends[end].held.add(change)
}

// It's a shortcut, which misses one that was freed by `cancel`.
fn Bookings.free_candidate(edit self, end: Int) -> Int? {
  edit own = @ends[end]
  own.unseen += own.candidates[own.unseen..].find_where(change => not @holders.has(change))
    else (own.candidates.size - own.unseen)
  own.candidates.get(own.unseen)
}

fn Bookings.next_candidate(edit self, end: Int, edit tries: Map<Int, Int>) -> Int? {
  edit own = @ends[end]
  edit count = tries.get_or_insert(end, 0)
  if count == own.candidates.size { return none }
  count += 1
  own.next = (own.next + 1) % own.candidates.size
  own.candidates[own.next]
}
