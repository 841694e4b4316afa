import json
import ./scenario { parse }

type Few = Int where 0 <= it <= 5

test "a made-up night reads back, and its birds reach the colony in time" (
  seed: Int,
  posts: PostCount,
  birds: Few,
  crashes: Few,
) {
  made = invent(Recipe { seed, posts, birds, crashes })
  expect parse(json.encode(made)) == made
  expect (made.posts.size, made.birds.size, made.crashes.size) == (posts, birds, crashes)
  for bird in made.birds {
    end = bird.route[bird.route.size - 1]
    expect end.position == made.colony.position and end.time < made.duration
  }
}

test "the longest coast and a full night fit in a day" {
  expect invent(Recipe { seed: 1, posts: 1000, birds: 300, crashes: 300 }).duration < 86_400
}
