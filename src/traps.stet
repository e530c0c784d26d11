// The crashes that are waiting for their machines to reach a stage.
import ./scenario { Crash, Stage }

pub data Trap { machine: Size, crash: Crash }

// Every piece of video can spring one, and thousands may be waiting, so they're never searched.
pub type Traps {
  // In the order that they were set, with none for each that has been sprung.
  all: List<Trap?> = [],
  // The positions in `all` of those that wait for each machine and stage.
  waiting: Map<(Size, Stage), Deque<Size>> = Map(),
}

pub fn Traps.new() -> Traps { Traps {} }

pub fn Traps.set(edit self, machine: Size, stage: Stage, crash: Crash) {
  @waiting.get_or_insert((machine, stage), Deque()).push_back(@all.size)
  @all.push(Trap { machine, crash })
}

// Takes the crash that has waited longest for this machine to reach this stage.
pub fn Traps.spring(edit self, machine: Size, stage: Stage) -> Crash? {
  at = try @waiting.get((machine, stage))?.pop_front()
  @all[at].take()?.crash
}

// Those that are still waiting, in the order that they were set.
pub fn Traps.left(self) -> List<Trap> { @all.filter_map(trap => trap) }

test "traps act like a list that's searched from the start" (steps: List<(Bool, Bool, Stage)>) {
  var traps = Traps(), model = List<Trap>()
  for at, (sets, is_second, stage) in steps {
    machine = Size(if is_second { 1 } else { 0 })
    if sets {
      crash = Crash { stage, downtime: 1s * at }
      traps.set(machine, stage, crash)
      model.push(Trap { machine, crash })
    } else {
      first = model.find_where(trap => trap.machine == machine and trap.crash.stage == stage)
      expect traps.spring(machine, stage) == first.map(found => model.remove(found).crash)
    }

    expect traps.left() == model
  }
}
