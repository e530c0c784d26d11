import ./samples { held_by, record }

test "a new directory knows of no version" {
  var directory = Directory {}
  expect directory.answer(:ask) == :current(Record.blank())
}

test "a late record is acknowledged, but the newer one stays" {
  var directory = Directory {}
  expect directory.answer(:advertise(record(2))) == :noted(record(2))
  expect directory.answer(:advertise(record(1))) == :noted(record(1))
  expect directory.answer(:ask) == :current(record(2))
}

test "records of one version add up, and an older version's holders stay out" {
  var directory = Directory {}
  for late in [held_by(2, [1, 0, 3]), held_by(2, [1, 0, 2]), held_by(2, [1, 0]), held_by(1, [4])] {
    expect directory.answer(:advertise(late)) == :noted(late)
  }

  expect directory.record() == held_by(2, [1, 0, 3, 2])
  _ = directory.answer(:advertise(record(3)))
  expect directory.record() == record(3)
}

test "it says what it has noted before a version, even if that came late" {
  var directory = Directory {}
  for late in [record(4), record(1), record(2), held_by(2, [1, 0, 3])] {
    _ = directory.answer(:advertise(late))
  }

  (number, earlier) =
    each((Size(5), record(4)), (4, held_by(2, [0, 1, 3])), (2, record(1)), (1, Record.blank()))

  tag = record(number).tag()
  expect directory.answer(:ask_before(tag)) == :earlier(tag, earlier)
}
