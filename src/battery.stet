// A post's battery, and where its energy went. Energy is in whole millijoules.
import json { Json }

pub type Millijoules = Int where 0 <= it <= 1_000_000_000_000

// Small enough that a day of it, over every post, can be added up.
pub type Cost = Millijoules where it <= 1_000_000

pub data Power {
  battery: Millijoules = 10_000_000,  // What a full one holds.
  sleeping: Cost = 1,                 // For a second.
  listening: Cost = 60,               // For a second.
  sending: Cost = 20,                 // For a message.
}

pub Power is Json

pub type Load = sleeping | listening | sending

// A battery over one night.
pub type Battery {
  pub readonly power: Power,
  pub readonly at_dusk: Millijoules,
  pub readonly on_sleeping: Millijoules = 0,
  pub readonly on_listening: Millijoules = 0,
  pub readonly on_sending: Millijoules = 0,
  pub readonly seconds: Int = 0,  // How long it has kept its post sleeping or listening.
  pub readonly is_flat: Bool = false,
}
  // No post spends energy that it doesn't have, or holds more than a full battery.
  claim @on_sleeping + @on_listening + @on_sending <= @at_dusk <= @power.battery

pub fn Battery.new(power: Power, at_dusk: Millijoules) -> Battery {
  proved require at_dusk <= power.battery

  Battery { power, at_dusk }
}

pub fn Battery.used(self) -> Int { @on_sleeping + @on_listening + @on_sending }
pub fn Battery.left(self) -> Millijoules { @at_dusk - @used() }

// With under a tenth of a full battery, a post takes no more tracks, and passes on those that it
// has.
pub fn Battery.is_low(self) -> Bool { @left() * 10 < @power.battery }

table cost(power: Power, load: Load) -> Cost {
  _ | :sleeping  => power.sleeping
  _ | :listening => power.listening
  _ | :sending   => power.sending
}

// Returns false if the battery can't supply the load. It's then flat for the rest of the night.
pub fn Battery.supply(edit self, load: Load) -> Bool {
  claim result == (not old @is_flat and (old self).used() + cost(@power, load) <= @at_dusk)
  claim @used() == (old self).used() + if result { cost(@power, load) } else { 0 }
  claim @is_flat == not result and @power == old @power and @at_dusk == old @at_dusk
  claim @on_sleeping
    == old @on_sleeping + if result and load is :sleeping { @power.sleeping } else { 0 }
  claim @on_listening
    == old @on_listening + if result and load is :listening { @power.listening } else { 0 }
  claim @on_sending
    == old @on_sending + if result and load is :sending { @power.sending } else { 0 }
  claim @seconds == old @seconds + if result and load is not :sending { 1 } else { 0 }

  amount = cost(@power, load)
  if @used() + amount > @at_dusk { @is_flat = true }
  if @is_flat { return false }
  match load {
    :sleeping => @on_sleeping += amount
    :listening => @on_listening += amount
    :sending => @on_sending += amount
  }

  if load is not :sending { @seconds += 1 }
  true
}

test "a battery runs low, then flat, and stays flat" {
  var battery = Battery(Power { battery: 150 }, 150)
  expect battery.supply(:listening) and battery.supply(:listening) and not battery.is_low()
  expect battery.supply(:sending) and battery.supply(:sleeping) and battery.is_low()
  expect not battery.supply(:sending) and not battery.supply(:sleeping)
  expect (battery.on_sleeping, battery.on_listening, battery.on_sending) == (1, 120, 20)
}

test "a part-charged battery is low by the size of a full one, and keeps what it can't spend" {
  var battery = Battery(Power { battery: 1000 }, 160)
  expect battery.supply(:listening) and not battery.is_low()
  expect battery.supply(:sleeping) and battery.is_low()
  expect battery.supply(:listening) and not battery.supply(:listening)
  expect (battery.used(), battery.left()) == (121, 39)
}
