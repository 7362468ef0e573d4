// A simulated network that loses, repeats, delays and reorders packets. Time is in ticks.
import random { Rng }

// At 100, nothing would ever get through.
pub type Percent = Int where 0 <= it <= 99

pub const max_delay = 4

// A repeat can arrive long after its sender has gone on to other things.
const max_repeat_delay = 100

pub data Traffic { sent: Int = 0, lost: Int = 0, repeated: Int = 0 }

pub type Network<T> {
  rng: Rng,
  loss: Percent,
  repeats: Percent,
  by_arrival: Map<Int, List<T>> = Map(),
  pub readonly now: Int = 0,
  pub readonly traffic: Traffic = Traffic {},
}

pub fn Network.new<T>(take rng: Rng, loss: Percent, repeats: Percent) -> Network<T> {
  Network { rng, loss, repeats }
}

pub fn Network.send<T: Copy>(edit self, take packet: T) {
  @traffic.sent += 1
  if @rng.below(100) < @loss {
    @traffic.lost += 1
    return
  }

  if @rng.below(100) < @repeats {
    @traffic.repeated += 1
    @schedule(packet, max_repeat_delay)
  }

  @schedule(packet, max_delay)
}

fn Network.schedule(edit self, take packet: T, longest_delay: Int) {
  arrival = @now + 1 + @rng.below(longest_delay)
  @by_arrival.get_or_insert(arrival, []).push(packet)
}

// Moves time on by one tick, and returns the packets that arrive then.
pub fn Network.tick(edit self) -> List<T> {
  @now += 1
  @by_arrival.swap_remove(@now) else []
}
