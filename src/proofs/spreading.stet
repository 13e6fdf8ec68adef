// The lemmas behind the claims on a turn of renumbering.
part of spreading

proof fn changes_add_up(first: [Row], second: [Row], third: [Row]) {
  require first.size == second.size

  claim changed_rows(first, third) <= changed_rows(first, second) + changed_rows(second, third)
}

proof fn one_row_changed(before: [Row], after: [Row], at: Int) {
  require 0 <= at < before.size, after.size == before.size, after[at] != before[at]
  require every other in 0..before.size { other == at or after[other] == before[other] }

  claim changed_rows(before, after) == 1
}
