import ./samples { record }

test "a new directory knows of no version" {
  var directory = Directory {}
  expect directory.answer(:ask) == :current(Record.blank())
}

test "a late record is acknowledged, but the newer one stays" {
  var directory = Directory {}
  expect directory.answer(:advertise(record(2))) == :noted(record(2).tag())
  expect directory.answer(:advertise(record(1))) == :noted(record(1).tag())
  expect directory.answer(:ask) == :current(record(2))
}
