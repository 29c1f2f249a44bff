// Narrows a fault down to the rows that have it, with few questions.

// Asks whether all of the rows pass, and halves each group that doesn't, down to single rows.
// Earlier rows are asked about first. `passes` has to keep whatever it needs of the answers, so
// that none is lost if a later question fails.
pub fn narrow_down<E>(rows: [Size], passes: fn([Size]) -> Bool fails E) {
  if rows.is_empty() { return }
  var groups: List<[Size]> = [rows]
  while groups.pop() is some(group) {
    if not passes(group) and group.size > 1 {
      groups.push(group[group.size / 2..])
      groups.push(group[..group.size / 2])
    }
  }
}
