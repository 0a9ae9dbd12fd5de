// A repair session, as its coordinator sees it. It has three phases, each of which waits for every
// answer: the owners offer their versions, the coordinator fetches the entries that some of them
// lack, and it delivers those. This is all in memory, so a crash ends the session.
import ./differences { Offer, Versions, is_difference, keep_newest, lacking }
import ./entry { Entry, Key, NodeId }
import ./fact { Fact, offer_states, reply_states }
import ./ring { KeyRange }
import ./segment { SessionId }

pub type Request = prepare(KeyRange) | fetch(List<Key>) | deliver(List<Entry>)
pub type Reply = offer(Offer) | busy | entries(List<Entry>) | stored

pub type Outcome = committed(Totals) | failed(Reason)
pub data Totals { keys_compared: Size, entries_delivered: Int }
pub type Reason = busy(NodeId) | timed_out(List<NodeId>) | coordinator_crashed | cancelled

pub type Session {
  pub readonly owners: List<NodeId>,
  // This phase's requests, which are sent again until they're answered.
  pub readonly unanswered: Map<NodeId, Request>,
  pub readonly offers: Map<NodeId, Offer> = Map(),
  // The offers are read only once they're all in, so a session that's missing an owner costs
  // little.
  pub readonly newest: Versions = Map(),
  fetched: Map<Key, Entry> = Map(),
  entries_delivered: Int = 0,
  // The owners that have answered that their delivery is on disk.
  pub readonly confirmed: Set<NodeId> = Set(),
}
  // Each owner is asked for its offer until it has made one, and nothing moves until they all have.
  claim every owner in @owners { @offers.has(owner) or @unanswered.has(owner) }
  claim every owner, request in @unanswered {
    @owners.has(owner)
      and if request is :prepare(_) { not @offers.has(owner) } else { @has_every_offer() }
  }
  claim every owner, _ in @offers { @owners.has(owner) }
  // `newest` then has the latest version of each key that any owner offered.
  claim if @has_every_offer() {
    every _, offer in @offers {
      every key: Key {
        if offer.get(key) is some(stamp) {
          @newest.get(key) is some(latest) and not latest.is_before(stamp)
        }
      }
    }
  }
  claim every key, stamp in @newest {
    any _, offer in @offers { offer.get(key) == stamp }
  }
  claim @fetched.is_empty() or @has_every_offer()
  claim every key, entry in @fetched { entry.key == key and @newest.get(key) == entry.stamp }
  // A delivery holds exactly what its owner lacks.
  claim every owner, request in @unanswered {
    if request is :deliver(entries) {
      @offers.get(owner) is some(offer) and is_difference(entries, offer, @newest)
    }
  }

pub spec fn Session.has_every_offer(self) -> Bool {
  every owner in @owners { @offers.has(owner) }
}

// What the replies so far have told this session, whose id is given.
pub spec fn Session.recalls(self, id: SessionId, fact: Fact) -> Bool {
  match fact {
    :written(entry) => @fetched.get(entry.key) == entry
      or any _, request in @unanswered { request is :deliver(entries) and entries.has(entry) }
    :stored(owner, session) => session == id and @confirmed.has(owner)
    else => @offers.get(fact.source()) is some(offer) and offer_states(id, offer, fact)
  }
}

pub type Progress = waiting | next_phase | ended(Outcome)

pub fn Session.new(range: KeyRange, take owners: List<NodeId>) -> Session {
  claim result.owners == old owners and result.confirmed.is_empty()
  claim result.offers.is_empty()
    and every _, request in result.unanswered { request == :prepare(range) }
  claim result.has_every_offer() == result.owners.is_empty()
  claim every id: SessionId, fact: Fact { not result.recalls(id, fact) }

  Session { unanswered: Map.of(owners, owner => (owner, Request.prepare(range))), owners }
}

// A reply that repeats one, or belongs to an earlier phase, is ignored.
pub fn Session.receive(edit self, from: NodeId, take reply: Reply) -> Progress {
  // A session commits only when every owner has confirmed its delivery.
  claim if result is :ended(:committed(_)) {
    @has_every_offer() and every owner in @owners { @confirmed.has(owner) }
  }

  claim every node in @confirmed {
    (old @confirmed).has(node)
      or (node == from
        and old reply is :stored
        and (old @unanswered).get(from) is some(:deliver(_)))
  }

  claim every id: SessionId, fact: Fact {
    if @recalls(id, fact) {
      (old self).recalls(id, fact) or reply_states(from, id, old reply, fact)
    }
  }

  // Once every offer is in, what the session will repair is settled.
  claim if (old self).has_every_offer() { @has_every_offer() and identical(@newest, old @newest) }
  claim every owner, request in @unanswered {
    if request is :prepare(_) { (old @unanswered).get(owner) == request }
  }

  claim @owners == old @owners

  request = @unanswered.get(from) else return :waiting
  if not answers(reply, request) { return :waiting }
  if reply is not :busy { _ = @unanswered.swap_remove(from) }

  match take reply {
    :busy => :ended(:failed(:busy(from)))
    :offer(given) => {
      @offers[from] = given
      if not @unanswered.is_empty() { return :waiting }
      for _, offer in @offers { keep_newest(edit @newest, offer) }
      @start_fetching()
      if @unanswered.is_empty() { @start_delivering() }
      :next_phase
    }
    :entries(entries) => {
      for entry in take entries {
        if @newest.get(entry.key) != entry.stamp { panic("an owner sends the version it offered") }
        @fetched[entry.key] = entry
      }

      if not @unanswered.is_empty() { return :waiting }
      @start_delivering()
      :next_phase
    }
    :stored => {
      @confirmed.add(from)
      if not @owners.all(owner => @confirmed.has(owner)) { return :waiting }
      :ended(:committed(Totals {
        keys_compared: @newest.size,
        entries_delivered: @entries_delivered,
      }))
    }
  }
}

table answers(reply: Reply, request: Request) -> Bool {
  :offer(_) or :busy | :prepare(_) => true
  :entries(_)        | :fetch(_)   => true
  :stored            | :deliver(_) => true
  _                  | _           => false
}

spec fn learns_nothing(before: Session, after: Session) -> Bool {
  every id: SessionId, fact: Fact {
    if after.recalls(id, fact) { before.recalls(id, fact) }
  }
}

// Asks for each entry that some owner lacks, from the first owner that has it.
fn Session.start_fetching(edit self) {
  proved require @has_every_offer()
  claim learns_nothing(old self, self)

  var wanted = Set<Key>(), keys_by_source = Map<NodeId, List<Key>>()
  for _, offer in @offers { wanted.extend(lacking(offer, @newest)) }
  for key in wanted {
    invariant every source, _ in keys_by_source { @owners.has(source) }

    source = @owners.first_where(owner => @offers[owner].get(key) == @newest[key])
      else panic("each newest version came from an offer")
    keys_by_source.get_or_insert(source, []).push(key)
  }

  for source, keys in keys_by_source { @unanswered[source] = :fetch(keys) }
}

// An owner that lacks nothing gets an empty delivery, so that every owner confirms in the same way.
fn Session.start_delivering(edit self) {
  proved require @has_every_offer()
  claim learns_nothing(old self, self)
  claim every owner in @owners { @unanswered.get(owner) is some(:deliver(_)) }

  for owner in @owners {
    entries = delivery(@offers[owner], @newest, @fetched)
    @entries_delivered += entries.size
    @unanswered[owner] = :deliver(entries)
  }
}

fn delivery(offer: Offer, newest: Versions, fetched: Map<Key, Entry>) -> List<Entry> {
  proved require every key, entry in fetched { entry.key == key and newest.get(key) == entry.stamp }
  claim is_difference(result, offer, newest)
  claim every entry in result { fetched.get(entry.key) == entry }

  lacking(offer, newest).map(key => fetched[key])
}
