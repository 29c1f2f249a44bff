fn groups_asked(rows: [Size], bad: [Size]) -> List<List<Size>> {
  var asked = List<List<Size>>()
  narrow_down(rows, group => {
    asked.push(copy group)
    not group.any(row => bad.has(row))
  })

  asked
}

test "only a group that doesn't pass is halved, and its first half comes first" {
  expect groups_asked([1, 2, 3, 4, 5], [3]) == [[1, 2, 3, 4, 5], [1, 2], [3, 4, 5], [3], [4, 5]]
  expect groups_asked([1, 2], []) == [[1, 2]]
}

test "nothing is asked about no rows" { expect groups_asked([], []).is_empty() }
