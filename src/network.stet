// A simulated network that loses, repeats and reorders messages. A seed decides which.
import random
import ./entry { NodeId }
import ./fact { Fact, any_states, states }
import ./message { Envelope }

pub type Percent = Int where 0 <= it <= 100
pub type Delay = u32 where it >= 1

// Each message takes from 1 to `delay` ticks.
pub data Faults { drop: Percent = 0, duplicate: Percent = 0, delay: Delay = 1 }

pub type Network {
  pub faults: Faults = Faults {},
  // Nodes that can't reach the others, or be reached.
  pub isolated: Set<NodeId> = Set(),
  pub readonly sent: Int = 0,
  pub readonly lost: Int = 0,
  by_arrival: Map<Int, List<Envelope>> = Map(),
  rng: random.Rng,
}

// Some message that's on its way states this.
pub spec fn Network.carries(self, fact: Fact) -> Bool {
  any _, envelopes in @by_arrival { any_states(envelopes, fact) }
}

pub fn Network.new(seed: Int) -> Network { Network { rng: random.new(seed) } }

pub fn Network.send(edit self, now: Int, take envelope: Envelope) {
  claim every fact: Fact {
    if @carries(fact) { (old self).carries(fact) or states(old envelope, fact) }
  }

  // What a node sends to itself never touches the wire.
  if envelope.from == envelope.to { return @enqueue(now + 1, envelope) }

  @sent += 1
  if @isolated.has(envelope.from) or @isolated.has(envelope.to) or @happens(@faults.drop) {
    @lost += 1
    return
  }

  if @happens(@faults.duplicate) { @enqueue(now + @draw_delay(), envelope) }
  @enqueue(now + @draw_delay(), envelope)
}

// Call this for every tick.
pub fn Network.take_arrivals(edit self, now: Int) -> List<Envelope> {
  claim every fact: Fact {
    if @carries(fact) or any_states(result, fact) { (old self).carries(fact) }
  }

  @by_arrival.swap_remove(now) else []
}

fn Network.enqueue(edit self, arrival: Int, take envelope: Envelope) {
  @by_arrival.get_or_insert(arrival, []).push(envelope)
}

fn Network.happens(edit self, chance: Percent) -> Bool { @rng.below(100) < chance }

fn Network.draw_delay(edit self) -> Int { @rng.between(1, @faults.delay) }
