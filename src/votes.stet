// Which directories have answered one question. Any two majorities share a directory.
import ./protocol { DirectoryRequest, Layout, Message }

pub type Votes { pub readonly heard: List<Bool> }

pub fn Votes.new(layout: Layout) -> Votes {
  Votes { heard: List.filled(layout.directories, false) }
}

// Returns whether this is the directory's first answer.
pub fn Votes.add(edit self, directory: Size) -> Bool { not replace(edit @heard[directory], true) }

pub fn Votes.count(self) -> Int { @heard.count(heard => heard) }

pub fn Votes.is_majority(self) -> Bool { 2 * @count() > @heard.size }

// The request for each directory that hasn't answered yet.
pub fn Votes.requests(self, request: DirectoryRequest) -> List<Message> {
  var messages = List<Message>()
  for directory, heard in @heard {
    if not heard { messages.push(:to_directory(directory, request)) }
  }

  messages
}

test "half isn't a majority, and a repeated answer counts once" {
  var votes = Votes(Layout { directories: 4, holders: 1, failures: 0 })
  expect votes.add(0) and votes.add(2) and not votes.add(2)
  expect not votes.is_majority()
  expect votes.requests(:ask) == [:to_directory(1, :ask), :to_directory(3, :ask)]
  expect votes.add(3) and votes.is_majority()
}
