// Runs a season's nights in turn on the same batteries, and keeps just each night's figures. The
// report is as the JSON output has it.
import json { Json }
import ./battery { Millijoules }
import ./count { Figures }
import ./daytime { recharge }
import ./night { Night, are_charges, run, run_on }
import ./readings { PostId }
import ./report { Report }
import ./season { NightNumber, Season }

pub data PostSummary {
  post: PostId,
  gained: Int,  // In the day before.
  used: Int,
  left: Millijoules,
  missed: Int,  // In seconds.
  is_flat: Bool,
}

pub data Summary { count: Figures, is_whole: Bool, posts: List<PostSummary> }

pub data SeasonReport {
  count: Figures,
  whole_nights: Int,
  whole_count: Figures,
  nights: List<Summary>,
}

pub SeasonReport is Json

pub fn SeasonReport.new(season: Season) -> SeasonReport {
  claim result.nights == first_nights(season, season.nights.size)
  claim result.nights.size == season.nights.size and are_balanced(result.nights, season)

  // The totals are exactly the nights' sums, and only whole nights are in the second.
  claim is_total_of(result.count, result.nights)
  claim is_total_of(result.whole_count, result.nights.filter(night => night.is_whole))
  claim result.whole_nights == result.nights.count(night => night.is_whole)

  nights = first_nights(season, season.nights.size)
  whole = nights.filter(night => night.is_whole)
  SeasonReport { count: total(nights), whole_nights: whole.size, whole_count: total(whole), nights }
}

// One night in full, on the batteries that the season left it. No later night is simulated.
pub fn run_night(season: Season, number: NightNumber) -> Night {
  proved require number <= season.nights.size
  claim result.scenario == season.scenario(number - 1) and result.is_all_logged()

  at = number - 1
  run_next(season, at, left_after(season, first_nights(season, at)))
}

spec fn is_total_of(total: Figures, nights: [Summary]) -> Bool {
  total.fewest == nights.sum(night => night.count.fewest)
    and total.most == nights.sum(night => night.count.most)
    and total.reached_colony == nights.sum(night => night.count.reached_colony)
    and total.reached_colony_most == nights.sum(night => night.count.reached_colony_most)
}

fn total(nights: [Summary]) -> Figures {
  Figures {
    fewest: nights.sum(night => night.count.fewest),
    most: nights.sum(night => night.count.most),
    reached_colony: nights.sum(night => night.count.reached_colony),
    reached_colony_most: nights.sum(night => night.count.reached_colony_most),
  }
}

// All that a post gained over these nights, less all that it used.
spec fn net_gain(nights: [Summary], id: Int) -> Int {
  nights.sum(night => if night.posts.get(id) is some(post) { post.gained - post.used } else { 0 })
}

// No post spends energy that it doesn't have, or holds more than a full battery. At every dawn,
// what it has left is a full battery, plus all that it gained, less all that it used.
spec fn are_balanced(nights: [Summary], season: Season) -> Bool {
  every at, night in nights {
    night.posts.size == season.posts.size and every id, post in night.posts {
      post.gained >= 0
        and post.used >= 0
        and post.left + post.used <= season.power.battery
        and post.left == season.power.battery + net_gain(nights[..at + 1], id)
    }
  }
}

// Each night is dropped, with its readings, before the next begins.
fn first_nights(season: Season, count: Size) -> List<Summary> {
  proved require count <= season.nights.size
  claim result.size == count and are_balanced(result, season)
  claim every at, summary in result {
    left = left_after(season, result[..at])
    summary == summarize(run_next(season, at, left), left)
  }

  var nights = List<Summary>()
  for at in 0..count {
    left = left_after(season, nights)
    nights.push(summarize(run_next(season, at, left), left))
  }

  nights
}

// Batteries begin full, and keep what's left at dawn.
fn left_after(season: Season, nights: [Summary]) -> List<Millijoules> {
  last = nights.last() else return List.filled(season.posts.size, season.power.battery)
  last.posts.map(post => post.left)
}

// Goes from a dawn at which the posts have this much left, through the day and the night at `at`.
fn run_next(season: Season, at: Size, left: [Millijoules]) -> Night {
  proved require at < season.nights.size
    and are_charges(left, season.posts.size, season.power.battery)
  claim result.scenario == season.scenario(at) and result.now == season.nights[at].duration
  claim result.stations.map(station => station.battery.at_dusk)
    == recharge(season, season.nights[at], left)

  // A night that begins with every battery full is exactly what `run` gives.
  claim if run(season.scenario(at)) returns alone {
    if every station in result.stations { station.battery.at_dusk == season.power.battery } {
      identical(result, alone)
    }
  }

  run_on(season.scenario(at), recharge(season, season.nights[at], left))
}

// A night is whole unless some post is down for too long.
pub fn PostSummary.is_down_too_long(self, duration: Int) -> Bool { @missed * 10 > duration }

// `before` has what each post had left at the dawn before.
fn summarize(night: Night, before: [Millijoules]) -> Summary {
  proved require before.size == night.stations.size

  // The figures are those of the night's own report, and of its batteries.
  claim result.count == Report(night).count.figures()
  claim result.posts.size == night.stations.size and every id, post in result.posts {
    battery = night.stations[id].battery
    (post.post, post.is_flat) == (id, battery.is_flat)
      and post.missed == night.now - battery.seconds
      and post.used == battery.on_sleeping + battery.on_listening + battery.on_sending
      and before[id] + post.gained == battery.at_dusk
      and post.left == battery.at_dusk - post.used
  }

  claim result.is_whole
    == every post in result.posts { post.missed <= night.scenario.duration / 10 }

  posts = List.filled_by(night.stations.size, id => {
    battery = night.stations[id].battery
    PostSummary {
      post: id,
      gained: battery.at_dusk - before[id],
      used: battery.used(),
      left: battery.left(),
      missed: night.missed(id),
      is_flat: battery.is_flat,
    }
  })

  Summary {
    count: Report(night).count.figures(),
    is_whole: not posts.any(post => post.is_down_too_long(night.scenario.duration)),
    posts,
  }
}
