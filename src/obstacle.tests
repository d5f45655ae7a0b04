import ./model { Case }
import ./samples { terms_of }

test "a promise is only too large if it's above the share rounded up" {
  obstacle = Obstacle.promise_too_large(0, 1)
  expect obstacle.blocks(terms_of(Case([2, 1], [4], [(0, 1, 3)])))
  expect not obstacle.blocks(terms_of(Case([2, 1], [4], [(0, 1, 2)])))
}

test "a committee is only too small if it owes more than its size" {
  obstacle = Obstacle.committee_too_small(0)
  expect obstacle.blocks(terms_of(Case([2, 1], [4], [(0, 0, 3), (0, 1, 2)])))
  expect not obstacle.blocks(terms_of(Case([2, 1], [4], [(0, 0, 2), (0, 1, 2)])))
}

test "a group is only over its total if it can't avoid that" {
  obstacle = Obstacle.group_over_total([false, true])
  expect obstacle.blocks(terms_of(Case([2, 1], [4, 4], [(0, 1, 2), (1, 1, 2)])))
  expect not obstacle.blocks(terms_of(Case([2, 1], [4, 4], [(0, 1, 2)])))
}

test "a fault in the old table is only an obstacle on a sitting committee" {
  // The old table gives B 0, 0, 0, 0 and 2 places, and each of its shares is 0.4.
  case = Case([9, 1], [4, 4, 4, 4, 4], [(0, 1, 1)])
  terms = terms_of(Case { ..case, sitting: [0, 4] })
  expect Obstacle.sitting_not_rounded(4, each(0, 1)).blocks(terms)
  expect Obstacle.sitting_breaks_promise(0, 1).blocks(terms)
  expect not Obstacle.sitting_not_rounded(0, 1).blocks(terms)
  expect not Obstacle.sitting_breaks_promise(4, 1).blocks(terms)
  expect not Obstacle.sitting_not_rounded(4, 1).blocks(terms_of(case))
  expect not Obstacle.sitting_breaks_promise(0, 1).blocks(terms_of(case))
  expect not Obstacle.sitting_not_rounded(4, 2).blocks(terms)
  expect not Obstacle.sitting_breaks_promise(5, 1).blocks(terms)
}

test "an obstacle that names something outside the table is refused" {
  obstacle: Obstacle =
    each(:promise_too_large(0, 2), :committee_too_small(-1), :group_over_total([true]))
  expect not obstacle.blocks(terms_of(Case([2, 1], [4])))
}

test "a shortage only blocks majorities that need more than the group has" {
  terms = terms_of(Case([1, 1], [3, 3, 2], government: [0]))
  expect Shortage { is_member: [true, false] }.blocks(terms, [0, 1])
  expect not Shortage { is_member: [true, false] }.blocks(terms, [0])
  expect not Shortage { is_member: [true] }.blocks(terms, [0, 1])

  // A's share of the last committee is exactly half.
  expect Shortage { is_member: [false, false] }.blocks(terms, [2])
  expect not Shortage { is_member: [false, false] }.blocks(terms, [0, 1])
}
