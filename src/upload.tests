import ./samples { held_by, piece, record, version, video }

const layout = Layout { directories: 3, holders: 4, failures: 1 }

fn store(holder: Size, index: Size, news: Record = Record.blank()) -> Message {
  :to_holder(
    holder,
    :store(version(1), index, piece(u64(index)), if index == 0 { news } else { none }),
  )
}

test "it starts with just enough holders, the preferred ones first" {
  expect Upload(layout, version(1), video(), Record.blank()).requests()
    == [store(0, 0), store(1, 0)]
  last = held_by(0, [3])
  expect Upload(layout, version(1), video(), last).requests()
    == [store(3, 0, last), store(0, 0, last)]
}

test "there's no record until enough different holders have every piece" {
  var upload = Upload(layout, version(1), video(), Record.blank())
  expect upload.note_stored(0, 2) and upload.note_stored(1, 1)
  expect not upload.note_stored(0, 2) and not upload.note_stored(1, 0)
  expect upload.record(layout) is none
  expect upload.requests() == [store(1, 1)]
  expect upload.note_stored(1, 2)
  expect upload.record(layout) == Record { version: version(1), holders: [0, 1] }
}

test "a silent holder is replaced, and carries on where it was when its turn comes again" {
  var upload = Upload(layout, version(1), video(), Record.blank())
  expect upload.note_stored(0, 2) and upload.note_stored(1, 1)
  for expected in [store(1, 1), store(2, 0), store(3, 0), store(1, 1)] {
    for _ in 0..timeouts_before_switch {
      expect upload.requests() == [expected]
      upload.note_timeout()
    }
  }
}

test "after a survey, it carries on with those that answered, and only then tries the silent" {
  var survey = Survey(layout, record(1))
  survey.note_stored(3, version(1), 1)
  survey.note_stored(2, version(1), 0)
  survey.note_stored(1, version(1), 2)
  var upload = Upload.resume(layout, survey, video())
  for expected in [store(2, 0, record(1)), store(3, 1), store(0, 0, record(1))] {
    for _ in 0..timeouts_before_switch {
      expect upload.requests() == [expected] and upload.record(layout) is none
      upload.note_timeout()
    }
  }

  expect upload.note_stored(3, 2)
  expect upload.record(layout) == Record { version: version(1), holders: [1, 3] }
}
