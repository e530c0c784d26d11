import ./samples { held_by, record }

test "a new directory knows of no version" {
  var directory = Directory {}
  expect directory.answer(:ask) == :current(Record.blank())
}

test "a late record is acknowledged, but the newer one stays" {
  var directory = Directory {}
  expect directory.answer(:advertise(record(2))) == :noted(record(2))
  expect directory.answer(:advertise(record(1))) == :noted(record(1))
  expect directory.answer(:ask) == :current(record(2))
}

test "records of one version add up, and an older version's holders stay out" {
  var directory = Directory {}
  for late in [held_by(2, [1, 0, 3]), held_by(2, [1, 0, 2]), held_by(2, [1, 0]), held_by(1, [4])] {
    expect directory.answer(:advertise(late)) == :noted(late)
  }

  expect directory.record == held_by(2, [1, 0, 3, 2])
  _ = directory.answer(:advertise(record(3)))
  expect directory.record == record(3)
}
