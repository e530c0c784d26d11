// All of the nodes, and the letters that are on their way between them.
//
// There's no time here. The caller chooses each step, so it can delay, reorder, repeat and lose
// letters, and stop any client. What it can't do is forge a letter or reach into a node.
import ./client { Client, Job }
import ./directory { Directory }
import ./holder { Holder }
import ./protocol { Layout, Message, Version }

// A message to or from this client.
pub data Letter { client: Size, message: Message }

pub type Cluster {
  pub readonly layout: Layout,
  pub readonly directories: List<Directory>,
  pub readonly holders: List<Holder>,
  pub readonly clients: List<Client> = [],
  // Letters are numbered from 0, in the order that they were sent.
  pub readonly letters: Map<Size, Letter> = Map(),
  pub readonly letters_sent: Size = 0,
}

pub fn Cluster.new(layout: Layout) -> Cluster {
  Cluster {
    layout,
    directories: List.filled(layout.directories, Directory()),
    holders: List.filled(layout.holders, Holder()),
  }
}

// Starts a read or a write, and returns its client's number.
pub fn Cluster.start(edit self, job: Job) -> Size {
  id = @clients.size
  @clients.push(Client(id, @layout, job))
  @send(id, @clients[id].requests())
  id
}

// The letter stays until it's forgotten, so it can be delivered again.
pub fn Cluster.deliver(edit self, number: Size) {
  letter = @letters[number]
  messages: List<Message> = match letter.message {
    :to_directory(at, request) => [:from_directory(at, @directories[at].answer(request))]
    :to_holder(at, request) => if @holders[at].answer(request) is some(reply) {
      [:from_holder(at, reply)]
    } else {
      []
    }
    :from_directory(at, reply) => @clients[letter.client].hear_directory(at, reply)
    :from_holder(at, reply) => @clients[letter.client].hear_holder(at, reply)
  }

  @send(letter.client, messages)
}

pub fn Cluster.forget(edit self, number: Size) { _ = @letters.swap_remove(number) }

pub fn Cluster.time_out(edit self, client: Size) {
  messages = @clients[client].time_out()
  @send(client, messages)
}

pub fn Cluster.abandon(edit self, client: Size) { @clients[client].abandon() }

pub fn Cluster.clean_up(edit self, holder: Size) -> List<Version> { @holders[holder].clean_up() }

fn Cluster.send(edit self, client: Size, messages: [Message]) {
  for message in messages {
    @letters[@letters_sent] = Letter { client, message }
    @letters_sent += 1
  }
}
