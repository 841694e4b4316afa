import json
import ./scenario { parse }

type Few = Int where 0 <= it <= 5

test "a made-up night reads back, and its birds reach the colony in time" (
  seed: Int,
  posts: PostCount,
  birds: Few,
  crashes: Few,
) {
  made = invent(Recipe { seed, posts, birds, crashes })
  expect parse(json.encode(made)) == made
  expect (made.posts.size, made.birds.size, made.crashes.size) == (posts, birds, crashes)
  for bird in made.birds {
    end = bird.route[bird.route.size - 1]
    expect end.position == made.colony.position and end.time < made.duration
  }
}

test "the longest coast and a full night fit in a day" {
  expect invent(Recipe { seed: 1, posts: 1000, birds: 300, crashes: 300 }).duration < 86_400
}

test "a made-up season reads back, and has ten-hour nights on the seed's usual coast" (
  seed: Int,
  birds: Few,
  crashes: Few,
  extra: Few,
) {
  recipe = Recipe { seed, posts: 2 + 3 * extra, birds, crashes }
  made = invent_season(recipe, 1 + extra)
  expect season.parse(json.encode(made)) == made
  expect made.nights.size == 1 + extra and made.panels.is_empty()
  for at, plan in made.nights {
    expect (plan.birds.size, plan.crashes.size) == (birds, crashes) and plan.swaps.is_empty()
    expect made.scenario(at) == Scenario {
      ..invent(recipe),
      seed: plan.seed else panic("it's given"),
      duration: 36_000,
      birds: plan.birds,
      crashes: plan.crashes,
    }
  }
}

test "each night has its own seed, birds and crashes, which don't depend on the season's length" {
  recipe = Recipe { seed: 1, posts: 13, birds: 8, crashes: 3 }
  nights = invent_season(recipe, 366).nights
  expect Set.of(nights.map(plan => plan.seed)).size == 366
  expect Set.of(nights.map(plan => json.encode(plan.birds))).size == 366
  expect Set.of(nights.map(plan => json.encode(plan.crashes))).size == 366
  expect invent_season(recipe, 5).nights == nights[..5]
}

test "a night of a season lasts longer if its birds need" {
  for plan in invent_season(Recipe { seed: 1, posts: 1000, birds: 300, crashes: 3 }, 2).nights {
    expect plan.duration > 36_000
    expect plan.birds.all(bird => bird.route[bird.route.size - 1].time < plan.duration)
  }
}
