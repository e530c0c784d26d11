// Plays a scenario. It keeps the clock, carries the cluster's letters over the network, and writes
// down what happens. The same scenario always plays out the same way.
import random
import ./client { Job, Phase }
import ./cluster { Cluster, Letter }
import ./holder { Shortage }
import ./network { Network, Trip }
import ./protocol { Piece, Version, Video }
import ./scenario { Crash, Machine, Mistake, Scenario, Stage, Step, VideoSize, Work }
import ./traps { Traps }

const piece_bytes = 1_000_000

// A client times out this long after its last letter has arrived or been lost.
const timeout = 10s

// A holder cleans up this long after it learns that it can.
const cleanup_delay = 5m

const year = 365 * 24h

// Not far past this, a Duration would stop growing, and the report's times would be wrong.
const end_of_time = 30_000 * year

// What's known of a client, beyond the protocol.
pub data Errand {
  machine: Size,
  work: Work,
  started: Duration,
  ended: Duration? = none,
  video_moved: Int = 0,
  letters_on_the_way: Size = 0,
}

pub type Event =
  // These name a client.
  | started(Size)
  | finished(Size)
  | gave_up(Size, Phase)
  | interrupted(Size, Phase)
  // These name a machine.
  | could_not_start(Size, Work)
  | still_repairing(Size)
  | crashed(Size, Crash)
  | restarted(Size)
  | discarded(Size, Version)
  | made_room(Size, Version)  // by discarding this version
  | had_no_room(Size, Version)

pub data Entry { time: Duration, event: Event }

// A client may have moved on by the time that its letter arrives, so this says whether it was
// advertising when the letter was sent.
data Delivery { letter: Size, trip: Trip, was_advertising: Bool, is_repeat: Bool }

type Task =
  | take_step(Step)
  | deliver(Delivery)
  | time_out(Size)  // this client
  | clean_up(Size)  // this holder
  | restart(Size)   // this machine

// Tasks that are due at the same time run in the order that they were planned, which puts the
// scenario's steps first. Only a restart may go ahead of those.
data Plan { time: Duration, goes_ahead: Bool, order: Size, task: Task }

fn is_sooner(a: Plan, b: Plan) -> Bool {
  (a.time, not a.goes_ahead, a.order) < (b.time, not b.goes_ahead, b.order)
}

pub type Simulation {
  pub readonly scenario: Scenario,
  pub readonly cluster: Cluster,
  pub readonly network: Network,
  // One for each of the cluster's clients.
  pub readonly errands: List<Errand> = [],
  pub readonly history: List<Entry> = [],
  pub readonly traps: Traps = Traps(),
  now: Duration = 0s,
  plans: Heap<Plan> = Heap(),
  plans_made: Size = 0,
  // How many steps are still to be taken at each moment.
  steps_left: Map<Duration, Int> = Map(),
  letters_posted: Size = 0,
  // The holders that have a cleanup planned.
  cleaning: Set<Size> = Set(),
  // The clients that each machine has started since its last crash.
  since_crash: Map<Size, List<Size>> = Map(),
  // The client of each machine's latest repair.
  last_repair: Map<Size, Size> = Map(),
  // The versions that each holder has been reported to have no room for.
  turned_away: Set<(Size, Version)> = Set(),
}
  // Each byte of video that the network counts is put down to one job.
  claim @errands.sum(errand => errand.video_moved) == @network.video_sent()
  // Each holder has the space that the scenario gives it.
  claim every at, holder in @cluster.holders {
    @scenario.holders.get(at) is some(machine)
      and @scenario.machines.get(machine) is some(given)
      and is_space_of(given, holder.space)
  }
  // The history is true to the cluster, so rules.stet can carry the rules over to it.
  claim every at, entry in @history { is_true(@scenario, @cluster, @history[..at], entry.event) }

// This is the most pieces that fit in the machine's space, or else it has no limit.
spec fn is_space_of(machine: Machine, pieces: Size?) -> Bool {
  bytes = machine.space else return pieces is none
  pieces is some(count) and count * piece_bytes <= bytes < (count + 1) * piece_bytes
}

// What it takes for an event to be written down after these `earlier` ones.
spec fn is_true(scenario: Scenario, cluster: Cluster, earlier: [Entry], event: Event) -> Bool {
  match event {
    :started(client) => client < cluster.clients.size and every entry in earlier {
      if entry.event is :finished(other) { had_ended(cluster, other, client) }
    }
    :finished(client) => cluster.clients.get(client)?.phase is some(:ended(_))
    :gave_up(_, :uploading(upload)) => upload.has_asked_every_holder()
    :gave_up(_, :downloading(download, _)) => download.has_asked_every_holder()
    :gave_up(_, :checking(_)) => false
    :discarded(machine, version)
      | :made_room(machine, version) => any at in 0..cluster.holders.size {
        scenario.holders.get(at) == machine and version.tag < cluster.holders[at].published.tag
      }
    else => true
  }
}

// The client `other` had its outcome already when `client` began.
spec fn had_ended(cluster: Cluster, other: Size, client: Size) -> Bool {
  cluster.starts.get(client) is some(start)
    and start.clients.get(other) is some(was)
    and was.phase is :ended(_)
    and cluster.clients.get(other)?.phase == was.phase
}

// Runs until nothing is left to happen.
pub fn run(scenario: Scenario, max_time: Duration = end_of_time) -> Simulation {
  var simulation = Simulation {
    scenario,
    cluster: Cluster(scenario.layout(), spaces_in_pieces(scenario)),
    network: Network(scenario.machines, scenario.conditions),
  }

  for step in scenario.steps { simulation.plan(step.time, :take_step(step)) }
  while simulation.plans.pop(is_sooner) is some(plan) {
    if plan.time > max_time {
      years = max_time.seconds() / year.seconds()
      fail Mistake { message: "the scenario would run for more than {years.with_commas()} years" }
    }

    simulation.now = plan.time
    match plan.task {
      :take_step(step) => simulation.take_step(step)
      :deliver(delivery) => simulation.deliver(delivery)
      :time_out(client) => simulation.time_out(client)
      :clean_up(holder) => simulation.clean_up(holder)
      :restart(machine) => simulation.restart(machine)
    }
  }

  simulation
}

// A version takes up whole pieces, so a holder's last fraction of one is no use.
fn spaces_in_pieces(scenario: Scenario) -> List<Size?> {
  scenario.holders.map(
    machine => scenario.machines[machine].space.map(bytes => Size(bytes / piece_bytes))
  )
}

fn Simulation.plan(edit self, time: Duration, take task: Task) {
  if task is :take_step(_) { @steps_left.increment(time) }
  goes_ahead = task is :restart(_) and @steps_left.get(time) is some(count) and count > 0
  @plans.push(Plan { time, goes_ahead, order: @plans_made, task }, is_sooner)
  @plans_made += 1
}

fn Simulation.note(edit self, take event: Event) {
  proved require is_true(@scenario, @cluster, @history, event)

  @history.push(Entry { time: @now, event })
}

fn Simulation.take_step(edit self, step: Step) {
  @steps_left[step.time] -= 1
  match step.action {
    :start(work) => @start(step.machine, work)
    :crash(crash) if crash.stage is some(stage) => @traps.set(step.machine, stage, crash)
    :crash(crash) => @crash(step.machine, crash)
  }
}

fn Simulation.start(edit self, machine: Size, work: Work) {
  if not @network.is_up(machine) { return @note(:could_not_start(machine, work)) }
  if work is :repair and @is_repairing(machine) { return @note(:still_repairing(machine)) }

  patience = @scenario.conditions.patience.micros() / timeout.micros()
  client = @cluster.start(@job_for(machine, work), patience)
  @errands.push(Errand { machine, work, started: @now })
  @since_crash.get_or_insert(machine, []).push(client)
  if work is :repair { @last_repair[machine] = client }
  @note(:started(client))
  @follow_up(client)
}

fn Simulation.is_repairing(self, machine: Size) -> Bool {
  @last_repair.get(machine) is some(client) and @errands[client].ended is none
}

// The next client's job.
fn Simulation.job_for(self, machine: Size, work: Work) -> Job {
  match work {
    :write(_, size) => :write(make_video(@errands.size, size))
    :read => :read(@scenario.holders.find(machine))
    :repair => :repair(@scenario.holders.find(machine))
  }
}

// Each client's video has different contents.
fn make_video(client: Size, size: VideoSize) -> Frozen<Video> {
  var rng = random.new(client)
  Frozen<Video>.of(List.filled_by(size.ceil_div(piece_bytes), index => {
    Piece { size: min(piece_bytes, size - index * piece_bytes), fingerprint: rng.next() }
  }))
}

// After each step that concerns a client: posts the new letters, and sees if it's done or stuck.
fn Simulation.follow_up(edit self, client: Size) {
  was_advertising = @cluster.clients[client].phase is :advertising(_, _, _)
  for letter in @letters_posted..@cluster.letters_sent {
    @post(letter, was_advertising, is_repeat: false)
  }

  @letters_posted = @cluster.letters_sent
  if @errands[client].ended is not none { return }
  if @cluster.clients[client].phase is :ended(_) {
    @errands[client].ended = @now
    @note(:finished(client))
  } else if @errands[client].letters_on_the_way == 0 {
    @plan(@now + timeout, :time_out(client))
  }
}

fn Simulation.post(edit self, number: Size, was_advertising: Bool, is_repeat: Bool) {
  letter = @cluster.letters[number]
  (from, to) = @route(letter)
  trip = @network.send(@now, from, to, letter.message)
  @errands[letter.client].letters_on_the_way += 1
  @plan(trip.arrives, :deliver(Delivery { letter: number, trip, was_advertising, is_repeat }))
}

// The machines that a letter goes from and to.
fn Simulation.route(self, letter: Letter) -> (Size, Size) {
  home = @errands[letter.client].machine
  match letter.message {
    :to_directory(at, _) => (home, @scenario.directories[at])
    :from_directory(at, _) => (@scenario.directories[at], home)
    :to_holder(at, _) => (home, @scenario.holders[at])
    :from_holder(at, _) => (@scenario.holders[at], home)
  }
}

fn Simulation.deliver(edit self, delivery: Delivery) {
  trip = delivery.trip
  letter = @cluster.letters[delivery.letter]
  @errands[letter.client].letters_on_the_way -= 1
  if trip.cargo is :upload | :download { @errands[letter.client].video_moved += trip.bytes }
  got_there = @network.arrive(trip)
  if got_there and @cluster.deliver(delivery.letter) is some((holder, shortage)) {
    @note_shortage(holder, shortage)
  }

  if got_there and not delivery.is_repeat and @network.repeats(trip) {
    @post(delivery.letter, delivery.was_advertising, is_repeat: true)
  } else {
    @cluster.forget(delivery.letter)
  }

  @follow_up(letter.client)
  if not got_there { return }
  if letter.message is :to_holder(holder, :agreed(_)) { @plan_cleanup(holder) }
  if @stage_of(letter, delivery.was_advertising) is some(stage) {
    for machine in [trip.from, trip.to] { @spring_trap(machine, stage) }
  }
}

fn Simulation.note_shortage(edit self, holder: Size, shortage: Shortage) {
  proved require if shortage is :made_room(discarded) {
    holder < @cluster.holders.size
      and every version in discarded { version.tag < @cluster.holders[holder].published.tag }
  }

  machine = @scenario.holders[holder]
  match shortage {
    :made_room(discarded) => for version in discarded { @note(:made_room(machine, version)) }
    :turned_away(version) => if not @turned_away.has((holder, version)) {
      @turned_away.add((holder, version))
      @note(:had_no_room(machine, version))
    }
  }
}

// The stage that both ends are in the middle of, just after this letter has arrived.
fn Simulation.stage_of(self, letter: Letter, was_advertising: Bool) -> Stage? {
  match letter.message {
    :to_holder(_, :store(version, index, _, _)) if index >= version.piece_count / 2 => :upload
    // Confirming counts only for a read, which has no record of its own to advertise later.
    :to_directory(_, :advertise(_)) if was_advertising or @errands[letter.client].work is :read =>
      :advertising
    :from_holder(_, :piece(version, index, _)) if index >= version.piece_count / 2 => :download
    :to_holder(at, :agreed(record)) if @cluster.holders[at].can_replace_with(record.version) =>
      :cleanup
    else => none
  }
}

fn Simulation.spring_trap(edit self, machine: Size, stage: Stage) {
  if not @network.is_up(machine) { return }
  if @traps.spring(machine, stage) is some(crash) { @crash(machine, crash) }
}

// A crash loses the machine's clients, and the letters to and from it. Its disk is kept.
fn Simulation.crash(edit self, machine: Size, crash: Crash) {
  @network.crash(machine)
  @note(:crashed(machine, crash))
  for client in @since_crash.swap_remove(machine) else [] {
    if @errands[client].ended is none {
      @abandon(client, :interrupted(client, @cluster.clients[client].phase))
    }
  }

  if crash.downtime is some(downtime) { @plan(@now + downtime, :restart(machine)) }
}

fn Simulation.restart(edit self, machine: Size) {
  @network.restart(machine)
  if not @network.is_up(machine) { return }
  @note(:restarted(machine))
  if @scenario.holders.find(machine) is some(holder) { @plan_cleanup(holder) }
}

fn Simulation.time_out(edit self, client: Size) {
  if @errands[client].ended is not none { return }
  if @cluster.clients[client].gives_up() {
    @abandon(client, :gave_up(client, @cluster.clients[client].phase))
  } else {
    @cluster.time_out(client)
    @follow_up(client)
  }
}

fn Simulation.abandon(edit self, client: Size, event: Event) {
  proved require event is :gave_up(_, _) | :interrupted(_, _)
  proved require is_true(@scenario, @cluster, @history, event)

  @cluster.abandon(client)
  @errands[client].ended = @now
  @note(event)
}

fn Simulation.plan_cleanup(edit self, holder: Size) {
  if @cleaning.has(holder) or not @cluster.holders[holder].needs_cleanup() { return }
  @cleaning.add(holder)
  @plan(@now + cleanup_delay, :clean_up(holder))
}

fn Simulation.clean_up(edit self, holder: Size) {
  _ = @cleaning.swap_remove(holder)
  machine = @scenario.holders[holder]
  if not @network.is_up(machine) { return }
  for version in @cluster.clean_up(holder) { @note(:discarded(machine, version)) }
  @plan_cleanup(holder)
}
