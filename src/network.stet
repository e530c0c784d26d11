// Slow, unreliable lines between machines that crash, and a count of the bytes that cross them.
import random
import ./protocol { Message, Record }
import ./scenario { Conditions, Machine, Speed }

pub table Cargo | title: Str {
  upload        | "video uploaded"
  download      | "video downloaded"
  directory     | "directory messages"
  holder        | "other holder messages"
}

// One machine's connection. It sends one piece of video at a time, and receives one at a time.
pub type Line {
  speed: Speed,
  sending_until: Duration = 0s,
  receiving_until: Duration = 0s,
  crashes: Size = 0,
  restarts: Size = 0,
  pub readonly sent: Int = 0,
  pub readonly received: Int = 0,
}

pub data Traffic { sent: Int = 0, lost: Int = 0 }

// A message on its way from one machine to another.
pub type Trip {
  pub readonly from: Size,
  pub readonly to: Size,
  pub readonly arrives: Duration,
  pub readonly cargo: Cargo,
  pub readonly bytes: Size,
  is_lost: Bool,
  // How often the two ends had crashed when it left. Another crash at either end loses it.
  crashes: Size,
}

pub type Network {
  conditions: Conditions,
  rng: random.Rng,
  pub readonly lines: List<Line>,
  // One for each kind of Cargo.
  pub readonly traffic: List<Traffic>,
}
  // Each byte is counted once for its kind and once for its sender, and is received or else lost.
  claim @lines.sum(line => line.sent) == @traffic.sum(kind => kind.sent)
  claim @lines.sum(line => line.received) == @traffic.sum(kind => kind.sent - kind.lost)
  claim every kind in @traffic { 0 <= kind.lost <= kind.sent }

pub fn Network.new(machines: [Machine], conditions: Conditions) -> Network {
  Network {
    conditions,
    rng: random.new(conditions.seed),
    lines: machines.map(machine => Line { speed: machine.speed }),
    traffic: Cargo.all.map(_ => Traffic {}),
  }
}

pub spec fn Network.video_sent(self) -> Int {
  (@traffic.get(Int(Cargo.upload))?.sent else 0) + (@traffic.get(Int(Cargo.download))?.sent else 0)
}

// Outages can overlap, and then the machine is down until the last one ends.
pub fn Network.is_up(self, machine: Size) -> Bool {
  @lines[machine].crashes == @lines[machine].restarts
}

// The video that was queued on its line is lost. The other ends can't tell, so their queues stay.
pub fn Network.crash(edit self, machine: Size) {
  edit line = @lines[machine]
  line.crashes += 1
  line.sending_until = 0s
  line.receiving_until = 0s
}

pub fn Network.restart(edit self, machine: Size) { @lines[machine].restarts += 1 }

// Nothing crosses a line if a machine talks to itself, or can't connect since the other is down.
pub fn Network.send(edit self, now: Duration, from: Size, to: Size, message: Message) -> Trip {
  (cargo, bytes) = weigh(message)
  is_connected = @is_up(from) and @is_up(to)
  crashes = @lines[from].crashes + @lines[to].crashes
  trip = Trip { from, to, arrives: now, cargo, bytes: 0, is_lost: not is_connected, crashes }
  if from == to or not is_connected { return trip }

  var sent = now + time_to_carry(bytes, @lines[from].speed)
  var received = now + time_to_carry(bytes, @lines[to].speed)

  // Small messages slip in between a piece's packets, so only video has to queue.
  if cargo is :upload | :download {
    sent += max(@lines[from].sending_until - now, 0s)
    received += max(@lines[to].receiving_until - now, 0s)
    @lines[from].sending_until = sent
    @lines[to].receiving_until = received
  }

  // Each message takes up to twice the latency, so they overtake each other.
  latency = @conditions.latency + @rng.between(0, @conditions.latency.micros()) * 1us
  Trip {
    ..trip,
    arrives: max(sent, received) + latency,
    bytes,
    is_lost: @rng.chance(@conditions.loss),
  }
}

// Ends a trip, counts its bytes, and returns whether the message got there.
pub fn Network.arrive(edit self, trip: Trip) -> Bool {
  spec was = old @traffic[Int(trip.cargo)]
  claim @traffic[Int(trip.cargo)].sent == was.sent + trip.bytes
  claim @traffic[Int(trip.cargo)].lost == was.lost + if result { 0 } else { trip.bytes }
  claim @lines[trip.from].sent == old @lines[trip.from].sent + trip.bytes
  claim if result {
    @lines[trip.to].received == (old @lines)[trip.to].received + trip.bytes
  }

  got_there =
    not trip.is_lost and trip.crashes == @lines[trip.from].crashes + @lines[trip.to].crashes
  @lines[trip.from].sent += trip.bytes
  edit traffic = @traffic[Int(trip.cargo)]
  traffic.sent += trip.bytes
  if got_there { @lines[trip.to].received += trip.bytes } else { traffic.lost += trip.bytes }
  got_there
}

// Decides whether a message that has just got there will arrive a second time.
pub fn Network.repeats(edit self, trip: Trip) -> Bool {
  trip.from != trip.to and @rng.chance(@conditions.repeats)
}

fn time_to_carry(bytes: Size, speed: Speed) -> Duration {
  (bytes * 1_000_000).ceil_div(speed) * 1us
}

// Room for the sender, the kind of message, a version and an index.
const header_bytes = 48

fn record_bytes(record: Record) -> Size { header_bytes + 4 * record.holders.size }

// A piece counts as its video alone, so that the totals can be compared with the video's size.
fn weigh(message: Message) -> (Cargo, Size) {
  match message {
    :to_holder(_, :store(_, _, piece, _)) => (:upload, piece.size)
    :from_holder(_, :piece(_, _, piece)) => (:download, piece.size)
    // An acknowledgement only has to say which request it's for, so it needn't name the holders.
    :to_directory(_, :ask | :ask_before(_)) | :from_directory(_, :noted(_)) =>
      (:directory, header_bytes)
    :to_directory(_, :advertise(record))
      | :from_directory(_, :current(record) | :earlier(_, record)) =>
        (:directory, record_bytes(record))
    :to_holder(_, :fetch(_, _) | :check(_)) | :from_holder(_, :stored(_, _)) =>
      (:holder, header_bytes)
    :to_holder(_, :agreed(record)) | :from_holder(_, :superseded(record)) =>
      (:holder, record_bytes(record))
  }
}
