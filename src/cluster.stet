// All of the nodes, and the letters that are on their way between them.
//
// There's no time here. The caller chooses each step, so it can delay, reorder, repeat and lose
// letters, and stop any client. What it can't do is forge a letter or reach into a node.
import ./client { Client, Job }
import ./directory { Directory }
import ./holder { Answer, Holder, Shortage }
import ./facts { Start, World }
import ./protocol { DirectoryRequest, HolderRequest, Layout, Message, Version }

// A message to or from this client.
pub data Letter { client: Size, message: Message }

pub type Cluster {
  pub readonly layout: Layout,
  pub readonly directories: List<Directory>,
  pub readonly holders: List<Holder>,
  pub readonly clients: List<Client> = [],
  // Letters are numbered from 0, in the order that they were sent.
  pub readonly letters: Map<Size, Letter> = Map(),
  pub readonly letters_sent: Size = 0,
  // How things stood when each client began.
  pub readonly starts: ProofOnly<List<Start>> = proof_only([]),
}
  // Every step keeps the facts, from which rules.stet proves the rules.
  claim @starts.size == @clients.size
  claim facts.world_is_sound(@world())
  claim clients_are_sound(@world(), @clients)
  claim letters_are_true(@world(), @letters)
  claim every id, start in @starts { start.clients.size == id }
  claim every client in @clients { facts.stays_stopped(@starts, client) }
  // Each holder's count of what's on its line is true to the letters.
  claim every number, _ in @letters { number < @letters_sent }
  claim every at, holder in @holders {
    every version: Version {
      (holder.sparing.on_the_line.get(version) else 0) == fetches(@letters, at, version)
    }
  }
  claim every method {
    (old @starts).is_prefix_of(@starts) and @layout == old @layout
  }
  // An outcome never changes.
  claim every method {
    every id, was in old @clients {
      @clients.get(id) is some(now) and (was.phase is not :ended(_) or now.phase == was.phase)
    }
  }
  // No step takes a piece from a holder, unless it knows of a newer published version.
  claim every method {
    every at, was in old @holders {
      @holders.get(at) is some(now) and keeps_what_it_must(was, now)
    }
  }
  // No holder forgets that a version is published.
  claim every method {
    every at, was in old @holders {
      @holders.get(at) is some(now) and was.published.tag <= now.published.tag
    }
  }
  // No holder's space changes.
  claim every method {
    every at, was in old @holders { @holders.get(at) is some(now) and now.space == was.space }
  }
  // No step takes a version from a holder while someone is fetching it there.
  claim every method {
    every _, letter in old @letters {
      keeps_what_is_fetched(old @holders, @holders, letter.message)
    }
  }

spec fn fetches(letters: Map<Size, Letter>, holder: Int, version: Version) -> Int {
  letters.values().count(letter => {
    letter.message is :to_holder(at, :fetch(wanted, _)) | :from_holder(at, :piece(wanted, _, _))
      and at == holder
      and wanted == version
  })
}

spec fn keeps_what_is_fetched(was: [Holder], now: [Holder], message: Message) -> Bool {
  match message {
    :to_holder(at, :fetch(version, _)) | :from_holder(at, :piece(version, _, _)) => if was.get(at)
          is some(before)
        and before.copies.get(version) is some(pieces) {
      now.get(at) is some(after)
        and after.copies.get(version) is some(kept)
        and pieces.is_prefix_of(kept)
    }
    else => true
  }
}

spec fn keeps_what_it_must(was: Holder, now: Holder) -> Bool {
  every version, pieces in was.copies {
    version.tag < now.published.tag
      or (now.copies.get(version) is some(kept) and pieces.is_prefix_of(kept))
  }
}

pub spec fn Cluster.world(self) -> World {
  World { layout: @layout, directories: @directories, holders: @holders, starts: @starts }
}

spec fn clients_are_sound(world: World, clients: [Client]) -> Bool {
  every id, client in clients { client.id == id and facts.client_is_sound(world, client) }
}

spec fn letters_are_true(world: World, letters: Map<Size, Letter>) -> Bool {
  every _, letter in letters { facts.is_true(world, letter.client, letter.message) }
}

proof fn the_rest_stays_sound(
  was: World,
  now: World,
  clients: [Client],
  letters: Map<Size, Letter>,
) {
  require facts.grows(was, now), clients_are_sound(was, clients), letters_are_true(was, letters)
  claim clients_are_sound(now, clients)
  claim letters_are_true(now, letters)
  prove every client in clients { facts.client_is_sound(now, client) } by {
    facts.client_stays_sound(was, now, client)
  }
}

proof fn fetched_versions_are_on_the_line(letters: Map<Size, Letter>, holders: [Holder]) {
  require every at, holder in holders {
    every version: Version {
      (holder.sparing.on_the_line.get(version) else 0) == fetches(letters, at, version)
    }
  }

  claim every _, letter in letters {
    if letter.message is :to_holder(at, :fetch(version, _))
          | :from_holder(at, :piece(version, _, _))
        and holders.get(at) is some(holder) {
      holder.sparing.is_on_the_line(version)
    }
  }
}

// `spaces` has each holder's limit, in pieces.
pub fn Cluster.new(layout: Layout, spaces: [Size?]) -> Cluster {
  require spaces.size == layout.holders
  claim result.layout == layout
  claim every at, holder in result.holders { holder.space == spaces[at] }

  Cluster {
    layout,
    directories: List.filled(layout.directories, Directory()),
    holders: spaces.map(space => Holder(space)),
  }
}

// Starts a read, a write or a repair, and returns its client's number. `patience` is in timeouts.
pub fn Cluster.start(edit self, job: Job, patience: Size) -> Size {
  claim result == old @clients.size and @clients.size == result + 1 and @clients[result].job == job
  claim @starts[result].clients == old @clients

  spec was = @world()
  id = @clients.size
  @starts = proof_only(@starts + [Start { job, directories: @directories, clients: @clients }])
  spec now = @world()
  proof the_rest_stays_sound(was, now, @clients, @letters)
  @clients.push(Client(id, @layout, job, patience))
  @send(id, @clients[id].requests())
  id
}

// The letter stays until it's forgotten, so it can be delivered again. If it leaves a holder short
// of room, this returns which one, and what it did.
pub fn Cluster.deliver(edit self, number: Size) -> (Size, Shortage)? {
  claim if result is some((at, _)) {
    (old @letters)[number].message is :to_holder(to, _) and to == at
  }

  claim if result is some((at, :made_room(discarded))) {
    at < @holders.size and every version in discarded { version.tag < @holders[at].published.tag }
  }

  Letter { client, message } = @letters[number]
  messages = match message {
    :to_directory(at, request) => @ask_directory(client, at, request)
    :to_holder(at, request) => {
      answer = @ask_holder(client, at, request)
      if answer.reply is some(reply) { @send(client, [:from_holder(at, reply)]) }
      return (at, try answer.shortage)
    }
    :from_directory(at, reply) => @clients[client].hear_directory(at, reply)
    :from_holder(at, reply) => @clients[client].hear_holder(at, reply)
  }

  @send(client, messages)
  none
}

fn Cluster.ask_directory(
  edit self,
  client: Size,
  at: Size,
  request: DirectoryRequest,
) -> List<Message> {
  proved require facts.is_true(@world(), client, :to_directory(at, request))
  claim facts.are_true(@world(), client, result)

  spec was = @world()
  reply = @directories[at].answer(request)
  spec now = @world()
  proof the_rest_stays_sound(was, now, @clients, @letters)

  // The proof is slow without this step.
  prove facts.is_true(now, client, :from_directory(at, reply)) by { cases request }
  [:from_directory(at, reply)]
}

fn Cluster.ask_holder(edit self, client: Size, at: Size, request: HolderRequest) -> Answer {
  proved require facts.is_true(@world(), client, :to_holder(at, request))
  claim if result.reply is some(reply) { facts.is_true(@world(), client, :from_holder(at, reply)) }
  claim if result.shortage is some(:made_room(discarded)) {
    at < @holders.size and every version in discarded { version.tag < @holders[at].published.tag }
  }

  spec was = @world()
  proof fetched_versions_are_on_the_line(@letters, @holders)
  answer = @holders[at].answer(request)
  prove facts.is_agreed_with_enough_copies(was, @holders[at].referral)
  prove facts.holder_is_sound(was, @holders[at])
  spec now = @world()
  proof facts.all_stay_sound(was, now)
  proof the_rest_stays_sound(was, now, @clients, @letters)
  proof facts.message_stays_true(was, now, client, :to_holder(at, request))
  answer
}

pub fn Cluster.forget(edit self, number: Size) {
  letter = @letters.swap_remove(number) else return
  if fetch_in(letter.message) is some((at, version)) { @holders[at].take_off_the_line(version) }
}

pub fn Cluster.time_out(edit self, client: Size) {
  messages = @clients[client].time_out()
  @send(client, messages)
}

pub fn Cluster.abandon(edit self, client: Size) { @clients[client].abandon() }

pub fn Cluster.clean_up(edit self, holder: Size) -> List<Version> {
  claim every version in result { version.tag < @holders[holder].published.tag }

  spec was = @world()
  discarded = @holders[holder].clean_up()
  spec now = @world()
  proof facts.all_stay_sound(was, now)
  proof the_rest_stays_sound(was, now, @clients, @letters)
  discarded
}

// The holder and the version, if this is a piece for a reader, or a request for one.
fn fetch_in(message: Message) -> (Size, Version)? {
  match message {
    :to_holder(at, :fetch(version, _)) | :from_holder(at, :piece(version, _, _)) => (at, version)
    else => none
  }
}

fn Cluster.send(edit self, client: Size, messages: [Message]) {
  proved require facts.are_true(@world(), client, messages)

  for message in messages {
    @letters[@letters_sent] = Letter { client, message }
    @letters_sent += 1
    spec was = @world()
    if fetch_in(message) is some((at, version)) { @holders[at].put_on_the_line(version) }

    // The count on a holder's line is no part of any fact. The proof is slow without this step.
    proof the_rest_stays_sound(was, @world(), @clients, @letters)
  }
}
