fn solve(patterns: [Pattern], counts: [Size], is_allowed: [Bool]) -> Solution? {
  problem = Problem.new(patterns, is_allowed)
  solution = problem.best_solution(counts)
  expect problem.is_solvable(counts) == (solution is not none)
  solution
}

// A link that's met by just these pairs.
fn pairs(options: [(Int, Int)]) -> Pattern { options.map(((a, b)) => [[a], [b]]) }

test "a link gives way to a plain expectation" {
  link = pairs([(0, 1), (2, 3)])
  expect solve([link, pattern.single([1])], [1, 1], [false; 4]) is some([[[2, 3]], [[1]]])
}

test "having a candidate for each end isn't enough" {
  link = pairs([(0, 1), (2, 3)])
  expect solve([link, pattern.single([1, 2])], [1, 2], [false; 4]) is none
}

test "one change can't be both ends of a link" {
  expect solve([pairs([(0, 0)])], [1], [false]) is none
}

test "a link takes the pair that leaves the fewest side effects" {
  link = pairs([(0, 1), (2, 3), (4, 5)])
  expect solve([link], [1], [true, true, true, false, true, true]) is some([[[2, 3]]])
}

test "a pattern with no ways can only be met zero times" {
  expect solve([pairs([])], [0], []) is some([[]])
  expect solve([pairs([])], [1], []) is none
}

test "a conflict between two links is found behind sixty that have a choice" {
  var patterns = List<Pattern>()
  for at in 0..360 by 6 {
    patterns.push(pairs([(at, at + 1), (at + 2, at + 3), (at + 4, at + 5)]))
    patterns.push(pattern.single([at]))
  }

  patterns.push(pairs([(360, 361), (362, 363)]))
  patterns.push(pairs([(360, 363), (362, 361)]))
  expect solve(patterns, [1; 122], [false; 364]) is none
}

// Fifty separate pairs. Twelve have both changes marked, and twenty-six have one.
fn fifty_pairs() -> Pattern { pairs(List.filled_by(50, pair => (2 * pair, 2 * pair + 1))) }

fn is_marked(change: Int) -> Bool {
  pair = change / 2
  pair % 4 == 3 or pair % 4 == change % 2
}

test "the best thirty of fifty pairs are found without trying every choice" {
  is_allowed = List.filled_by(100, change => not is_marked(change))
  solution = try solve([fifty_pairs()], [30], is_allowed)
  expect solution[0].flatten().count(is_marked) == 12 * 2 + 18
}

test "thirty of fifty pairs can leave 32 marked changes, and no more" {
  marked = pattern.single(List.filled_by(100, change => change).filter(is_marked))
  expect solve([fifty_pairs(), marked], [30, 32], [false; 100]) is not none
  expect solve([fifty_pairs(), marked], [30, 33], [false; 100]) is none
}

// The same, with an unmarked third change for each pair. No matching settles those, so it takes
// prices.
fn fifty_triples() -> Pattern {
  List.filled_by(50, pair => [[2 * pair], [2 * pair + 1], [100 + pair]])
}

test "the best thirty of fifty triples are found without trying every choice" {
  is_allowed = List.filled_by(150, change => change >= 100 or not is_marked(change))
  solution = try solve([fifty_triples()], [30], is_allowed)
  expect solution[0].flatten().count(change => not is_allowed[change]) == 12 * 2 + 18
}

test "thirty of fifty triples can leave 32 marked changes, and no more" {
  marked = pattern.single(List.filled_by(100, change => change).filter(is_marked))
  expect solve([fifty_triples(), marked], [30, 32], [false; 150]) is not none
  expect solve([fifty_triples(), marked], [30, 33], [false; 150]) is none
}
