// A repair session, as its coordinator sees it. It has three rounds, each of which waits for every
// answer: the owners offer their versions, the coordinator fetches the entries that some of them
// lack, and it delivers those. This is all in memory, so a crash ends the session.
import ./differences { Versions, keep_newest, lacking }
import ./entry { Entry, Key, NodeId }
import ./ring { KeyRange }

pub type Request = prepare(KeyRange) | fetch(List<Key>) | deliver(List<Entry>)
pub type Reply = offer(Versions) | busy | entries(List<Entry>) | stored

pub type Outcome = committed(Totals) | failed(Reason)
pub data Totals { keys_compared: Size, entries_delivered: Int }
pub type Reason = busy(NodeId) | timed_out(List<NodeId>) | coordinator_crashed

pub type Session {
  pub readonly owners: List<NodeId>,
  // This round's requests, which are sent again until they're answered.
  pub readonly unanswered: Map<NodeId, Request>,
  offers: Map<NodeId, Versions> = Map(),
  newest: Versions = Map(),
  fetched: Map<Key, Entry> = Map(),
  entries_delivered: Int = 0,
  // The owners that have answered that their delivery is on disk.
  pub readonly confirmed: Set<NodeId> = Set(),
}

pub type Progress = waiting | next_round | ended(Outcome)

pub fn Session.new(range: KeyRange, take owners: List<NodeId>) -> Session {
  claim result.owners == old owners and result.confirmed.is_empty()

  Session { unanswered: Map.of(owners, owner => (owner, Request.prepare(range))), owners }
}

// A reply that repeats one, or belongs to an earlier round, is ignored.
pub fn Session.receive(edit self, from: NodeId, take reply: Reply) -> Progress {
  // A session commits only when every owner has confirmed its delivery.
  claim if result is :ended(:committed(_)) {
    every owner in @owners { @confirmed.has(owner) }
  }

  claim every node in @confirmed {
    (old @confirmed).has(node)
      or (node == from
        and old reply is :stored
        and (old @unanswered).get(from) is some(:deliver(_)))
  }

  claim @owners == old @owners

  request = @unanswered.get(from) else return :waiting
  if not answers(reply, request) { return :waiting }
  _ = @unanswered.swap_remove(from)

  match take reply {
    :busy => :ended(:failed(:busy(from)))
    :offer(versions) => {
      keep_newest(edit @newest, versions)
      @offers[from] = versions
      if not @unanswered.is_empty() { return :waiting }
      @start_fetching()
      if @unanswered.is_empty() { @start_delivering() }
      :next_round
    }
    :entries(entries) => {
      for entry in take entries { @fetched[entry.key] = entry }
      if not @unanswered.is_empty() { return :waiting }
      @start_delivering()
      :next_round
    }
    :stored => {
      @confirmed.add(from)
      if not @owners.all(owner => @confirmed.has(owner)) { return :waiting }
      :ended(:committed(Totals {
        keys_compared: @newest.size,
        entries_delivered: @entries_delivered,
      }))
    }
  }
}

table answers(reply: Reply, request: Request) -> Bool {
  :offer(_) or :busy | :prepare(_) => true
  :entries(_)        | :fetch(_)   => true
  :stored            | :deliver(_) => true
  _                  | _           => false
}

// Asks for each entry that some owner lacks, from the first owner that has it.
fn Session.start_fetching(edit self) {
  var wanted = Set<Key>(), keys_by_source = Map<NodeId, List<Key>>()
  for _, offer in @offers { wanted.extend(lacking(offer, @newest)) }
  for key in wanted {
    source = @owners.first_where(owner => @offers[owner].get(key) == @newest[key])
      else panic("each newest version came from an offer")
    keys_by_source.get_or_insert(source, []).push(key)
  }

  for source, keys in keys_by_source { @unanswered[source] = :fetch(keys) }
}

// An owner that lacks nothing gets an empty delivery, so that every owner confirms in the same way.
fn Session.start_delivering(edit self) {
  for owner in @owners {
    entries = lacking(@offers[owner], @newest).map(key => @fetched[key])
    @entries_delivered += entries.size
    @unanswered[owner] = :deliver(entries)
  }
}
