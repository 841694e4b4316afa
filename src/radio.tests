import ./messages { Message }
import ./readings { TrackId }

const offer = Message.offer(TrackId(1), 0)
const ended = Message.ended(TrackId(1), 0)

// Sends a message 1,000 times at second 0, and returns how many arrive in each of seconds 0 to 4.
fn arrivals(conditions: Conditions, message: Message) -> List<Int> {
  var radio = Radio(conditions, random.new(1))
  for _ in 0..1000 { radio.send(Envelope { from: 0, to: 1, message }, 0) }
  counts = List.filled_by(5, now => Int(radio.take_arrivals(now).size))
  expect counts.sum() == radio.traffic.sent - radio.traffic.lost + radio.traffic.repeated
  counts
}

test "a message takes from one second up to the longest delay" {
  counts = arrivals(Conditions { longest_delay: 3 }, offer)
  expect counts.map(count => count > 0) == [false, true, true, true, false]
  expect counts.sum() == 1000
}

test "messages are lost and repeated as often as stated" {
  expect 650 < arrivals(Conditions { loss: 30 }, ended).sum() < 750
  expect arrivals(Conditions { loss: 100 }, ended).sum() == 0
  expect arrivals(Conditions { repeats: 100 }, ended).sum() == 2000
}

test "handover loss spares other messages" {
  expect arrivals(Conditions { handover_loss: 100 }, offer).sum() == 0
  expect arrivals(Conditions { handover_loss: 100 }, ended).sum() == 1000
}
