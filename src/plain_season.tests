// A slow, plain version of a season, written from README.md. Its energy and its missed seconds are
// the plain night's, and it mustn't share any code with ledger.stet or daytime.stet.
import ./battery { Millijoules }
import ./count { Figures }
import ./ledger { PostSummary, SeasonReport, Summary, run_night }
import ./night { Night, run }
import ./plain_night { PlainNight }
import ./report { Report }
import ./scenario { Scenario }
import ./season { Plan, Season }

// Works the season out again, and expects the same of its report and of each night by itself.
pub fn check_season(season: Season) {
  full = season.power.battery
  zero = Figures { fewest: 0, most: 0, reached_colony: 0, reached_colony_most: 0 }
  var expected = SeasonReport { count: zero, whole_nights: 0, whole_count: zero, nights: [] }
  var left = List.filled(season.posts.size, full)
  for at, plan in season.nights {
    scenario = scenario_of(season, plan, at + 1)
    charges = List.filled_by(left.size, id => after_day(season, plan, id, left[id]))
    var night = Night(scenario, charges), plain = PlainNight(scenario, charges)
    while not night.is_over() {
      night.step()
      plain.follow(night)
    }

    report = Report(night)
    alone = run_night(season, at + 1)
    expect Report(alone) == report and alone.events == night.events
    if charges.all(charge => charge == full) { expect Report(run(scenario)) == report }

    var posts = List<PostSummary>()
    for id, account in plain.accounts {
      used = account.sleeping + account.listening + account.sending
      gained = charges[id] - left[id]
      left[id] = charges[id] - used
      missed = plain.missed[id]
      posts.push(PostSummary {
        post: id,
        gained,
        used,
        left: left[id],
        missed,
        is_flat: account.is_flat,
      })
    }

    is_whole = plain.missed.all(seconds => seconds <= plan.duration / 10)
    expected.nights.push(Summary { count: plus(zero, report), is_whole, posts })
    expected.count = plus(expected.count, report)
    if is_whole {
      expected.whole_nights += 1
      expected.whole_count = plus(expected.whole_count, report)
    }
  }

  expect SeasonReport(season) == expected
}

fn scenario_of(season: Season, plan: Plan, number: Int) -> Scenario {
  Scenario {
    seed: plan.seed else number,
    duration: plan.duration,
    assumptions: season.assumptions,
    power: season.power,
    radio: season.radio,
    colony: season.colony,
    posts: season.posts,
    birds: plan.birds,
    crashes: plan.crashes,
  }
}

fn after_day(season: Season, plan: Plan, id: Int, left: Millijoules) -> Millijoules {
  if plan.swaps.has(id) { return season.power.battery }
  panel = season.panels.first_where(panel => panel.post == id) else return left
  min(left + panel.gives * plan.sun / 100, season.power.battery)
}

fn plus(sum: Figures, report: Report) -> Figures {
  Figures {
    fewest: sum.fewest + report.count.fewest,
    most: sum.most + report.count.most,
    reached_colony: sum.reached_colony + report.count.reached_colony,
    reached_colony_most: sum.reached_colony_most + report.count.reached_colony_most,
  }
}
