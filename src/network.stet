// A simulated network, which loses, repeats, delays and reorders messages, but never alters one.
import random

pub type Percent = Int where 0 <= it <= 100
pub type Delay = Int where 1 <= it <= 1_000_000

// Each copy of a message takes from one to `delay` minutes.
pub data Faults { loss: Percent = 0, repeats: Percent = 0, delay: Delay = 1 }

pub data Traffic { sent: Int = 0, lost: Int = 0, repeated: Int = 0 }

pub type Network<Message: Copy> {
  faults: Faults,
  rng: random.Rng,
  due: Map<Int, List<Message>>,  // by the minute of their delivery
  pub readonly traffic: Traffic,
}

pub fn new<Message: Copy>(faults: Faults, seed: Int) -> Network<Message> {
  Network { faults, rng: random.new(seed), due: Map(), traffic: Traffic {} }
}

pub fn Network.send(edit self, message: Message, now: Int, is_link_down: Bool = false) {
  from message

  @traffic.sent += 1
  if is_link_down or @rng.below(100) < @faults.loss {
    @traffic.lost += 1
    return
  }

  copies = if @rng.below(100) < @faults.repeats { 2 } else { 1 }
  @traffic.repeated += copies - 1
  for _ in 0..copies {
    minute = now + @rng.between(1, @faults.delay)
    @due.get_or_insert(minute, []).push(message)
  }
}

// Removes the messages that arrive in this minute. Call it for every minute.
pub fn Network.deliver(edit self, now: Int) -> List<Message> { @due.swap_remove(now) else [] }

pub fn Network.carries_any(self, is_wanted: fn(Message) -> Bool) -> Bool {
  @due.any((_, messages) => messages.any(is_wanted))
}
