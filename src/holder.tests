import ./samples { held_by, piece, record, version }

fn holder_of(numbers: [Size], space: Size? = none) -> Holder {
  var holder = Holder(space)
  for number in numbers {
    for index in 0..2 {
      _ = holder.answer(:store(version(number), index, piece(u64(index)), none))
    }
  }

  holder
}

test "pieces are kept once each, and in order" {
  var holder = Holder {}
  expect holder.answer(:store(version(1), 1, piece(1), none)).reply == :stored(version(1), 0)
  expect holder.answer(:store(version(1), 0, piece(0), none)).reply == :stored(version(1), 1)
  expect holder.answer(:store(version(1), 0, piece(0), none)).reply == :stored(version(1), 1)
  expect not holder.has_all_of(version(1))
  expect holder.answer(:store(version(1), 1, piece(1), none)).reply == :stored(version(1), 2)
  expect holder.answer(:store(version(1), 2, piece(2), none)).reply == :stored(version(1), 2)
  expect holder.has_all_of(version(1))
  expect holder.answer(:fetch(version(1), 1)).reply == :piece(version(1), 1, piece(1))
}

test "a newer version that isn't known to be published discards nothing" {
  var holder = holder_of([1, 2])
  _ = holder.answer(:agreed(record(1)))
  expect not holder.needs_cleanup()
  expect holder.clean_up().is_empty()
}

test "a published version that it has only part of discards nothing" {
  var holder = holder_of([1])
  _ = holder.answer(:store(version(2), 0, piece(0), none))
  _ = holder.answer(:agreed(record(2)))
  _ = holder.answer(:agreed(record(3)))
  expect holder.clean_up().is_empty()
}

test "a published version replaces older ones, but not a newer one" {
  var holder = holder_of([1, 2, 3])
  _ = holder.answer(:agreed(record(2)))
  _ = holder.answer(:agreed(record(1)))
  expect holder.needs_cleanup()
  expect holder.clean_up() == [version(1)]
  expect holder.copies.keys() == [version(2), version(3)]
  expect holder.answer(:fetch(version(1), 0)).reply == :superseded(record(2))
  expect holder.answer(:store(version(1), 0, piece(0), none)).reply == :superseded(record(2))
}

test "only a whole version can replace another, and only an older one" {
  var holder = holder_of([1, 2])
  _ = holder.answer(:store(version(3), 0, piece(0), none))
  _ = holder.answer(:agreed(record(2)))
  expect [1, 2, 3, 4].filter(number => holder.can_replace_with(version(number))) == [2]
}

test "a version is spared for as long as someone keeps fetching it" {
  var holder = holder_of([1, 2])
  _ = holder.answer(:agreed(record(2)))
  for index in 0..2 {
    expect holder.answer(:fetch(version(1), index)).reply
      == :piece(version(1), index, piece(u64(index)))
    expect holder.clean_up().is_empty()
  }

  expect holder.clean_up() == [version(1)]
}

test "a version is spared while it's on the line, and at the cleanup after that" {
  var holder = holder_of([1, 2, 3])
  _ = holder.answer(:agreed(record(3)))
  holder.put_on_the_line(version(1))
  expect holder.clean_up() == [version(2)]
  expect holder.clean_up().is_empty()
  holder.take_off_the_line(version(1))
  expect holder.clean_up().is_empty()
  expect holder.clean_up() == [version(1)]
}

test "a request that sets out and is lost between two cleanups spares nothing" {
  var holder = holder_of([1, 2])
  _ = holder.answer(:agreed(record(2)))
  holder.put_on_the_line(version(1))
  holder.take_off_the_line(version(1))
  expect holder.clean_up() == [version(1)]
}

test "it sends readers on to every holder that it has heard of" {
  var holder = holder_of([2])
  for news in [record(2), held_by(2, [0, 1, 3]), record(2), held_by(1, [0, 4])] {
    _ = holder.answer(:agreed(news))
  }

  expect holder.answer(:fetch(version(1), 0)).reply == :superseded(held_by(2, [0, 1, 3]))
}

test "it says how much it has of a version, unless a newer one is published" {
  var holder = holder_of([1, 2])
  _ = holder.answer(:store(version(3), 0, piece(0), none))
  for (number, count) in [(Size(1), Size(2)), (3, 1), (4, 0)] {
    expect holder.answer(:check(version(number))).reply == :stored(version(number), count)
  }

  _ = holder.answer(:agreed(record(2)))
  expect holder.answer(:check(version(1))).reply == :superseded(record(2))

  // Being asked neither spares a version nor starts a copy.
  expect holder.clean_up() == [version(1)]
  expect holder.copies.keys() == [version(2), version(3)]
}

test "a version takes up its full size from its first piece, and an exact fit is allowed" {
  var holder = holder_of([1], space: each(Size(4), 5))
  expect holder.answer(:store(version(2), 0, piece(0), none)).reply == :stored(version(2), 1)
  expect holder.answer(:store(version(3), 0, piece(0), none)).reply is none
  expect holder.answer(:store(version(2), 0, piece(0), none)).reply == :stored(version(2), 1)
  expect holder.answer(:store(version(2), 1, piece(1), none)).reply == :stored(version(2), 2)
  expect holder.copies.keys() == [version(1), version(2)]
}

test "a piece that comes before the first takes up no room" {
  var holder = holder_of([], space: 2)
  expect holder.answer(:store(version(1), 1, piece(1), none)).reply == :stored(version(1), 0)
  expect holder.answer(:store(version(2), 0, piece(0), none)).reply == :stored(version(2), 1)
}

test "a full holder still answers readers and repairs, and names a newer version" {
  var holder = holder_of([2], space: 2)
  _ = holder.answer(:agreed(record(2)))
  expect holder.answer(:fetch(version(2), 0)).reply == :piece(version(2), 0, piece(0))
  expect holder.answer(:check(version(3))).reply == :stored(version(3), 0)
  expect holder.answer(:store(version(1), 0, piece(0), none)).reply == :superseded(record(2))
}

test "a cleanup frees the room of what it discards" {
  var holder = holder_of([1, 2], space: 4)
  expect holder.answer(:store(version(3), 0, piece(0), none)).reply is none
  _ = holder.answer(:agreed(record(2)))
  expect holder.clean_up() == [version(1)]
  expect holder.answer(:store(version(3), 0, piece(0), none)).reply == :stored(version(3), 1)
}

fn sized(number: Size, piece_count: Size) -> Version { Version { ..version(number), piece_count } }

test "it makes room oldest first, whichever arrived first, and stops as soon as there's enough" {
  (size, numbers) =
    each((Size(1), List<Size>()), (2, [1]), (3, [1]), (4, [1, 2]), (7, [1, 2, 3]), (8, []))
  var holder = holder_of([3, 1, 4, 2], space: 9)
  _ = holder.answer(:agreed(record(4)))
  expect holder.make_room(sized(5, size)) == numbers.map(number => version(number))
  expect holder.copies.size == 4 - numbers.size
  expect (holder.answer(:store(sized(5, size), 0, piece(0), none)).reply is none) == (size == 8)
}

test "it makes no room from a version, whole or not, that isn't known to be replaced" {
  var holder = holder_of([1, 2], space: 6)
  _ = holder.answer(:store(version(3), 0, piece(0), none))
  _ = holder.answer(:agreed(record(each(Size(1), 3))))
  expect holder.make_room(version(4)).is_empty()
}

test "it makes no room for a version that it has begun, or that's replaced" {
  var holder = holder_of([1, 3], space: 6)
  _ = holder.answer(:store(version(4), 0, piece(0), none))
  _ = holder.answer(:agreed(record(3)))
  expect holder.make_room(version(each(Size(2), 3, 4))).is_empty()
}

test "to make room, it passes over a version only while that's on the line" {
  var holder = holder_of([1, 2, 3], space: 6)
  _ = holder.answer(:agreed(record(3)))
  holder.put_on_the_line(version(1))
  _ = holder.answer(:fetch(version(1), 0))
  expect holder.make_room(sized(4, 4)).is_empty()
  expect holder.make_room(version(4)) == [version(2)]
  expect holder.make_room(sized(4, 4)).is_empty()
  holder.take_off_the_line(version(1))
  expect holder.make_room(sized(4, 4)) == [version(1)]
  expect holder.clean_up().is_empty()
}

test "a full holder catches up as far as the newest version that it has all of" {
  (number, gone) = each((Size(1), List<Size>()), (2, [1]), (3, [1]), (4, [1, 2, 3]), (5, [1, 2, 3]))
  var holder = holder_of([4, 1, 2, 6], space: 10)
  _ = holder.answer(:store(version(3), 0, piece(0), none))
  expect holder.answer(:store(sized(7, 11), 0, piece(0), record(number))).reply is none
  expect holder.clean_up().sorted_by(each => each.tag) == gone.map(each => version(each))
}

test "it then sends readers on to the record that it was given, though it lacks that version" {
  var holder = holder_of([1, 2], space: 4)
  expect holder.answer(:store(version(4), 0, piece(0), held_by(3, [5, 6])))
    == Answer { reply: :stored(version(4), 1), shortage: :made_room([version(1)]) }
  expect holder.answer(:fetch(version(1), 0)).reply == :superseded(held_by(3, [5, 6]))
}

test "a holder that has room takes no news from a first piece" {
  var holder = holder_of([1, 2], space: each(none, some(Size(6))))
  expect holder.answer(:store(version(3), 0, piece(0), record(2))).shortage is none
  expect not holder.needs_cleanup()
}
