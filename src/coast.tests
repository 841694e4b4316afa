import ./samples { point, straight_coast }

fn passing_over(posts: [PostId]) -> Map<PostId, Int> { Map.of(posts, post => (post, 0)) }

test "the nearest post is chosen, and then the next nearest" {
  coast = straight_coast(4)
  target = point(700, 50)
  expect coast.nearest_available(target, passing_over([])) == 2
  expect coast.nearest_available(target, passing_over([2])) == 1
  expect coast.nearest_available(target, passing_over([2, 1])) == 3
  expect coast.nearest_available(target, passing_over([0, 1, 2, 3])) is none
}

test "of two posts that are equally near, the one that's listed first is chosen" {
  expect straight_coast(4).nearest_available(point(600, 0), passing_over([])) == 1
}

test "a wider area is in earshot of more posts" {
  coast = straight_coast(6)
  expect coast.posts_in_earshot([Area { centre: point(800, 0), radius: 349 }]) == [1, 2, 3]
  expect coast.posts_in_earshot([Area { centre: point(800, 0), radius: 350 }]) == [0, 1, 2, 3, 4]
  expect coast.posts_in_earshot([]).is_empty()
}
