// A post with its battery, as the simulation sees it.
import ./battery { Battery, Load }
import ./post { Post }
import ./readings { PostId }

pub data Station {
  post: Post,
  battery: Battery,
  is_crashed: Bool = false,
  is_logged_as_flat: Bool = false,
}

// A post that's down at dusk can be offered a track as it restarts, before it has drawn any power.
// So it has to know from the start whether its battery is low.
pub fn Station.new(id: PostId, battery: Battery) -> Station {
  var post = Post(id)
  post.gauge_battery(battery.is_low())
  Station { post, battery }
}

pub fn Station.is_up(self) -> Bool { not @is_crashed and not @battery.is_flat }

// Returns false if the post is down, or goes flat trying.
pub fn Station.draw_power(edit self, load: Load) -> Bool {
  if not @is_up() { return false }
  is_supplied = @battery.supply(load)
  @post.gauge_battery(@battery.is_low())
  is_supplied
}

// Since `before`, it has paid for one second of listening or of sleeping, unless it's down.
pub spec fn Station.has_paid_a_second(self, before: Station, has_listened: Bool) -> Bool {
  power = before.battery.power
  paid = (
    @battery.on_sleeping - before.battery.on_sleeping,
    @battery.on_listening - before.battery.on_listening,
    @battery.seconds - before.battery.seconds,
  )
  @is_crashed == before.is_crashed
    and if @is_crashed or before.battery.is_flat {
      @battery == before.battery and not has_listened
    } else if has_listened {
      paid == (0, power.listening, 1)
    } else {
      paid == (power.sleeping, 0, 1) or (@battery.is_flat and paid == (0, 0, 0))
    }
}

// Since `before`, it has paid for nothing but messages, and for none if it was down.
pub spec fn Station.has_only_sent(self, before: Station) -> Bool {
  @is_crashed == before.is_crashed
    and @battery.on_sleeping == before.battery.on_sleeping
    and @battery.on_listening == before.battery.on_listening
    and @battery.seconds == before.battery.seconds
    and (before.is_up() or @battery == before.battery)
}
