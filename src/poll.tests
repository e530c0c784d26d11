import ./samples { record, version }

// A poll that has heard these version numbers from the directories. The others are silent.
fn poll_that_hears(numbers: [Size?]) -> Poll {
  var poll = Poll(Layout { directories: numbers.size, holders: 3, failures: 1 }, before: none)
  for directory, answer in numbers {
    if answer is some(number) { expect poll.note_record(directory, none, record(number)) }
  }

  poll
}

// What it finds, and after how many timeouts, if these holders have all of version 2.
fn Poll.wait_with(take self, holders: [Size], needs_copy: Bool = true) -> (Finding, Int) {
  var poll = self
  for holder in holders { _ = poll.note_stored(holder, version(2), 2) }
  for timeouts in 0..20 {
    finding = poll.finding(timeouts, needs_copy)
    if finding is not :wait { return (finding, timeouts) }
    expect poll.may_give_up(timeouts) == (timeouts >= 10)
  }

  (:wait, 20)
}

test "it goes on with a version that a majority has, or that has enough copies" {
  expect poll_that_hears([2, 1, 2]).wait_with([]) == (:go_on, 0)
  expect poll_that_hears([2, 1, each(none, some(Size(1)))]).wait_with([0, 1]) == (:go_on, 0)
}

test "it passes over an edit with too few copies, if half of the directories lack it" {
  numbers: List<Size?> = each([2, 1], [1, 2, 1], [2, 2, 1, 1], [1, none, 2, 1, 1])
  copies = each(List<Size>(), [1], [1, 1])
  expect poll_that_hears(numbers).wait_with(copies, each(true, false)) == (:pass_over, 3)
}

test "if the edit may have been read, it takes one copy, and only a write goes on with none" {
  numbers: List<Size?> = each([2, none, 1], [2, 2, 1, 1, none])
  poll = poll_that_hears(numbers)
  expect poll.wait_with([1]) == (:go_on, 10)
  expect poll.wait_with([], needs_copy: false) == (:go_on, 10)
  expect poll.wait_with([]) == (:wait, 20)
}

test "a holder that has swapped the edit for a newer agreed one settles it" {
  var poll = poll_that_hears([2, none, 1])
  expect not poll.note_replaced(record(2))
  expect poll.note_replaced(record(3))
  expect poll.wait_with([]) == (:go_on, 0)
}

test "what it heard of one version, or in answer to another poll, doesn't count for the next" {
  var poll = poll_that_hears([2, 1, 1, none, none])
  expect poll.note_stored(0, version(2), 2) and poll.note_replaced(record(3))
  expect not poll.note_record(3, version(5).tag, record(4))
  expect poll.note_record(3, none, record(4))
  expect poll.note_stored(1, version(4), 2)
  expect poll.wait_with([0, 1]) == (:pass_over, 3)
}
