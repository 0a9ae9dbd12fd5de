// Every message that's on its way, for tests that send them again.
pub fn in_flight(network: Network) -> List<Envelope> {
  network.by_arrival.values().flat_map(envelopes => envelopes)
}
