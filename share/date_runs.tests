import ./custody { away, day, home }
import ./meeting_days { available, busy }

test "exceptions may touch, but can't share a day or end before they begin" {
  expect are_in_order([away(day(3, 1), day(3, 2)), home(day(3, 3), day(3, 3))])
  expect not are_in_order([away(day(3, 1), day(3, 3)), home(day(3, 3), day(3, 4))])
  expect not are_in_order([away(day(3, 2), day(3, 1))])
}

test "marks may touch, but can't share a day or end before they begin" {
  expect are_in_order([busy(day(3, 1), day(3, 2)), available(day(3, 3), day(3, 3))])
  expect not are_in_order([busy(day(3, 1), day(3, 3)), available(day(3, 3), day(3, 4))])
  expect not are_in_order([busy(day(3, 2), day(3, 1))])
}
