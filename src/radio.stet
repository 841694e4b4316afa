// The simulated network, which loses, delays, reorders and repeats messages as a seed dictates.
import json { Json }
import random
import ./messages { Envelope }
import ./readings { Time }

pub type Percent = Int where 0 <= it <= 100
pub type Delay = Time where it >= 1

pub data Conditions {
  loss: Percent = 0,
  handover_loss: Percent = 0,  // This is on top of `loss`, for the messages of a handover.
  repeats: Percent = 0,
  longest_delay: Delay = 2,  // Each copy takes from one second up to this many.
}

pub data Traffic { sent: Int = 0, lost: Int = 0, repeated: Int = 0 }

pub Conditions is Json
pub Traffic is Json

pub type Radio {
  conditions: Conditions,
  rng: random.Rng,
  in_the_air: Map<Int, List<Envelope>> = Map(),  // By the second in which they arrive.
  pub readonly traffic: Traffic = Traffic {},
  // All that it was given to send.
  pub readonly history: ProofOnly<List<Envelope>> = proof_only([]),
}
  claim @traffic.sent == @history.size

  // The radio makes nothing up.
  claim every _, envelopes in @in_the_air {
    every envelope in envelopes { @history.has(envelope) }
  }

pub fn Radio.new(conditions: Conditions, take rng: random.Rng) -> Radio {
  Radio { conditions, rng }
}

fn Radio.happens(edit self, chance: Percent) -> Bool { @rng.below(100) < chance }

pub fn Radio.send(edit self, envelope: Envelope, now: Time) {
  claim @history == old @history + [envelope]

  @history = proof_only(@history + [envelope])
  @traffic.sent += 1
  if @happens(@conditions.loss)
      or (envelope.message.is_handover() and @happens(@conditions.handover_loss)) {
    @traffic.lost += 1
    return
  }

  @carry(envelope, now)
  if @happens(@conditions.repeats) {
    @traffic.repeated += 1
    @carry(envelope, now)
  }
}

fn Radio.carry(edit self, envelope: Envelope, now: Time) {
  proved require @history.has(envelope)

  arrival = now + 1 + @rng.below(@conditions.longest_delay)
  @in_the_air.get_or_insert(arrival, []).push(envelope)
}

pub fn Radio.take_arrivals(edit self, now: Int) -> List<Envelope> {
  claim @history == old @history and every envelope in result { @history.has(envelope) }

  @in_the_air.swap_remove(now) else []
}
