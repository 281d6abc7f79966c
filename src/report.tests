import ./pattern

// Judges three added rows, of which the last is allowed.
fn judged(times: Size, candidates: [Int]) -> Report<Int, Int> {
  changes = List.filled_by(3, key => Change<Int, Int> { key, kind: :added, before: none, after: 0 })
  expectation = Expectation { label: "new rows", pattern: pattern.single(candidates), times }
  judge(changes, [false, false, true], [], [expectation])
}

test "each change has one fate" {
  report = judged(1, [0, 2])
  expect report.findings.map(finding => finding.fate) is [:claimed(0), :side_effect, :allowed]
  expect not report.passed() and report.unmet().is_empty()
}

test "an unmet expectation fails a check that has no side effects" {
  report = judged(3, [0, 1])
  expect not report.passed() and report.side_effects().is_empty()
}

expect "{judged(2, [0, 1, 2])}" == "only the expected things changed"
expect "{judged(2, [0])}" == "unmet: new rows (found 1 of 2)\nside effect: 1: added"
