// What a day's sun and battery swaps do to the batteries. Daytime costs nothing.
import ./battery { Millijoules }
import ./night { are_charges }
import ./season { Panel, Plan, Season }

// What these panels offer one post, before any of it is lost to a full battery.
spec fn sunshine(panels: [Panel], post: Int, sun: Int) -> Int {
  panels.sum(panel => if panel.post == post { panel.gives * sun / 100 } else { 0 })
}

// Returns each post's charge at the dusk of this night, from what it had left the dawn before.
pub fn recharge(season: Season, plan: Plan, left: [Millijoules]) -> List<Millijoules> {
  proved require are_charges(left, season.posts.size, season.power.battery)
  claim are_charges(result, season.posts.size, season.power.battery)
  claim every post, charge in result {
    charge
      == if plan.swaps.has(post) {
        season.power.battery
      } else {
        min(left[post] + sunshine(season.panels, post, plan.sun), season.power.battery)
      }
  }

  // No post loses anything by day.
  claim every post, charge in result { charge >= left[post] }

  full = season.power.battery
  var charges = copy left
  for panel in season.panels {
    charges[panel.post] = min(charges[panel.post] + panel.gives * plan.sun / 100, full)
  }

  for post in plan.swaps { charges[post] = full }
  charges
}
