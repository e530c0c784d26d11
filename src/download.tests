import ./samples { piece, record, version }

test "it asks the preferred holder, if that one has the version" {
  expect Download(record(1), 1).request() == :to_holder(1, :fetch(version(1), 0))
  expect Download(record(1), 7).request() == :to_holder(0, :fetch(version(1), 0))
}

test "only the next piece of the same version is kept" {
  var download = Download(record(1), none)
  expect not download.note_piece(version(2), 0, piece(9))
  expect not download.note_piece(version(1), 1, piece(1))
  expect download.note_piece(version(1), 0, piece(0))
  expect not download.note_piece(version(1), 0, piece(0))
  expect not download.is_complete()
  expect download.note_piece(version(1), 1, piece(1))
  expect download.is_complete() and download.pieces == [piece(0), piece(1)]
}

test "silent holders take turns, and the download doesn't start again" {
  var download = Download(record(1), none)
  expect download.note_piece(version(1), 0, piece(0))
  for holder in [Size(0), 1, 0] {
    for _ in 0..timeouts_before_switch {
      expect download.request() == :to_holder(holder, :fetch(version(1), 1))
      download.note_timeout()
    }
  }
}

test "each new piece has to be asked of every holder afresh" {
  var download = Download(record(1), each(0, 1))
  for index in 0..2 {
    for _ in 0..timeouts_before_switch {
      expect not download.has_asked_every_holder()
      download.note_timeout()
    }

    expect download.has_asked_every_holder()
    expect download.note_piece(version(1), index, piece(0))
  }
}
