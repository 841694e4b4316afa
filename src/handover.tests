import ./samples { point, straight_coast }

// Post 0's side of a handover, for a bird that's nearest to post 2, then 1, then 3.
data Owner { custody: Custody = Custody(0, 0), unavailable: Unavailable = Map() }

fn Owner.moves(edit self, from: Time, to: Time, x: Int = 700) -> List<(Int, Move)> {
  var moves = List<(Int, Move)>()
  for now in from..=to {
    outlook = Outlook { now, me: 0, predicted: point(x, 0), round_trip: 4 }
    if @custody.next_move(outlook, straight_coast(4), edit @unavailable) is some(move) {
      moves.push((now, move))
    }
  }

  moves
}

test "an owner that's nearest keeps the track" {
  var owner = Owner {}
  expect owner.moves(0, 60, x: 100).is_empty()
}

test "an unanswered offer is repeated, and then goes to the next nearest post" {
  var owner = Owner {}
  expect owner.moves(0, 23)
    == [(8, :offer(2)), (13, :repeat_offer(2)), (18, :repeat_offer(2)), (23, :offer(1))]
  expect owner.unavailable.keys() == [2]
}

test "a declined offer goes to the next nearest post at once" {
  var owner = Owner {}
  _ = owner.moves(0, 8)
  pass_over(edit owner.unavailable, 2, 10)
  owner.custody.declined(2, 0, 10)
  expect owner.moves(10, 10) == [(10, :offer(1))]
}

test "a grant is repeated to the same post for as long as it takes" {
  var owner = Owner {}
  _ = owner.moves(0, 8)
  expect owner.custody.accepted(2, 0, 10, 4) and not owner.custody.is_owner()
  moves = owner.moves(10, 110, x: 1200)
  expect moves.size == 20 and moves.all(((_, move)) => move == :repeat_grant(2))
}

test "an answer that's late, repeated or from another term grants nothing" {
  var owner = Owner {}
  _ = owner.moves(0, 23)
  expect not owner.custody.accepted(2, 0, 24, 4)
  expect not owner.custody.accepted(1, 1, 24, 4)
  expect owner.custody.accepted(1, 0, 24, 4)
  expect not owner.custody.accepted(1, 0, 25, 4)
}
