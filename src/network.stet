// A simulated network that loses, duplicates and delays packets, and so also reorders them.
import random
import ./ids { ConsumerId }
import ./protocol { Heartbeat, Reply, Time }

pub type Percent = Int where 0 <= it <= 100
pub data Delay { least: Duration, most: Duration } where 0s <= least <= most

pub data Conditions {
  loss: Percent = 0,
  duplicates: Percent = 0,
  delay: Delay = Delay { least: 5ms, most: 20ms },
}

pub type Packet = heartbeat(Heartbeat) | reply(Reply)

// Every packet travels on the link between one consumer and the coordinator.
fn Packet.link(self) -> ConsumerId {
  match self {
    :heartbeat(heartbeat) => heartbeat.sender
    :reply(reply) => reply.recipient
  }
}

pub data PacketCounts { sent: Size = 0, lost: Size = 0, duplicated: Size = 0 }

// All that was ever posted, for proofs. It doesn't exist when the program runs.
pub spec data History { heartbeats: List<Heartbeat> = [], replies: List<Reply> = [] }

pub spec fn History.has(self, packet: Packet) -> Bool {
  match packet {
    :heartbeat(heartbeat) => any sent in @heartbeats { identical(sent, heartbeat) }
    :reply(reply) => any sent in @replies { identical(sent, reply) }
  }
}

pub spec fn History.plus(self, packet: Packet) -> History {
  match packet {
    :heartbeat(heartbeat) => History { ..self, heartbeats: @heartbeats + [heartbeat] }
    :reply(reply) => History { ..self, replies: @replies + [reply] }
  }
}

pub type Network {
  pub conditions: Conditions,
  pub readonly counts: PacketCounts = PacketCounts {},
  rng: random.Rng,
  cut_links: Set<ConsumerId> = Set(),
  outbox: Deque<Packet> = Deque(),
  in_flight: Heap<Flight> = Heap(),
  flight_count: Size = 0,
  pub readonly history: ProofOnly<History> = proof_only(History {}),
}
  claim every packet in @outbox { @history.has(packet) }
  claim every flight in @in_flight.items() { @history.has(flight.packet) }
  claim every method except [post] { identical(@history, old @history) }

// The number keeps packets that arrive together in the order that they were sent.
type Flight { arrival: Time, number: Size, packet: Packet }

fn lands_first(a: Flight, b: Flight) -> Bool { (a.arrival, a.number) < (b.arrival, b.number) }

pub fn Network.new(conditions: Conditions, seed: Int) -> Network {
  Network { conditions, rng: random.new(seed) }
}

// A cut link loses what's sent on it, and what would have arrived while it's cut.
pub fn Network.cut(edit self, link: ConsumerId) { @cut_links.add(link) }

pub fn Network.heal(edit self, link: ConsumerId) { @cut_links.swap_remove(link) }

// The packet waits for the next `flush`, and meets the network as it is then.
pub fn Network.post(edit self, take packet: Packet) {
  claim identical(@history, (old @history).plus(old packet))

  @history = proof_only(@history.plus(packet))
  @outbox.push_back(packet)
}

// Sends all that has been posted, in the same order.
pub fn Network.flush(edit self, now: Time) {
  while @outbox.pop_front() is some(packet) { @send(packet, now) }
}

fn Network.send(edit self, take packet: Packet, now: Time) {
  proved require @history.has(packet)

  @counts.sent += 1
  if @cut_links.has(packet.link()) or @happens(@conditions.loss) {
    @counts.lost += 1
    return
  }

  if @happens(@conditions.duplicates) {
    @counts.duplicated += 1
    @launch(packet, now)
  }

  @launch(packet, now)
}

fn Network.happens(edit self, chance: Percent) -> Bool { @rng.below(100) < chance }

fn Network.launch(edit self, take packet: Packet, now: Time) {
  proved require @history.has(packet)

  delay = Duration.from_ms(@rng.between(@conditions.delay.least.ms(), @conditions.delay.most.ms()))
  @in_flight.push(Flight { arrival: now + delay, number: @flight_count, packet }, lands_first)
  @flight_count += 1
}

pub fn Network.next_arrival(self) -> Time? { @in_flight.peek()?.arrival }

// Returns the next packet that has arrived by now.
pub fn Network.receive(edit self, now: Time) -> Packet? {
  // The network never invents or alters a packet.
  claim if result is some(packet) { @history.has(packet) }

  while @next_arrival() is some(arrival) and arrival <= now {
    flight = try @in_flight.pop(lands_first)
    if not @cut_links.has(flight.packet.link()) { return flight.packet }
    @counts.lost += 1
  }

  none
}
