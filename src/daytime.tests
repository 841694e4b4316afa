import ./battery { Power }
import ./samples { straight_coast }

// Three posts whose batteries hold 1,000, and panels on the last and the first.
fn after_day(left: [Millijoules], sun: Int, swaps: [Size] = []) -> List<Millijoules> {
  coast = straight_coast(3)
  plan = Plan { duration: 0, birds: [], sun, swaps: copy swaps }
  season = Season {
    power: Power { battery: 1000 },
    colony: coast.colony,
    posts: coast.sites,
    panels: [Panel { post: 2, gives: 1_000_000_000_000 }, Panel { post: 0, gives: 333 }],
    nights: [plan],
  }

  recharge(season, plan, left)
}

test "a panel adds its share of the sun, rounded down, and stops at full" {
  expect after_day([10, 20, 30], sun: 0) == [10, 20, 30]
  expect after_day([10, 20, 30], sun: 50) == [176, 20, 1000]
  expect after_day([666, 0, 0], sun: 100) == [999, 0, 1000]
  expect after_day([668, 0, 1000], sun: 100) == [1000, 0, 1000]
}

test "a swap fills the battery, with a panel or without, however often it's listed" {
  expect after_day([10, 20, 30], sun: 0, swaps: [1]) == [10, 1000, 30]
  expect after_day([10, 20, 30], sun: 100, swaps: [0, 0]) == [1000, 20, 1000]
}
