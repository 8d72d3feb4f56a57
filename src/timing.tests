// The exam runs from second 100 to second 200. Each list has the seconds of one question's events.
fn seconds_spent(times: [List<Int>]) -> List<Int> {
  trails = times.map(seconds => {
    seconds.map(second => Event { at: Moment.from_seconds(second), sequence: 0, action: :view })
  })

  time_spent(trails, Moment.from_seconds(100), Moment.from_seconds(200)).map(ms => ms / 1_000)
}

test "visits to a question add up, in whatever order they arrived" {
  expect seconds_spent([[150, 110, 157], [130], []]) == [27, 20, 0]
}

test "only time during the exam counts" {
  expect seconds_spent([[50], [120], [190, 99_999]]) == [20, 70, 10]
  expect seconds_spent([[10, 20], [300, 400]]) == [100, 0]
}

test "nothing counts after the last event" { expect seconds_spent([[110], [120]]) == [10, 0] }

test "the sequence says which question a student moved on to within one instant" {
  (start, end) = (Moment.from_seconds(100), Moment.from_seconds(200))
  answered = Event { at: start, sequence: 1, action: :answer(:option(1)) }
  viewed = Event { at: start, sequence: 2, action: :view }
  cleared = Event { at: start + 5s, sequence: 3, action: :clear }
  expect time_spent([[viewed, cleared], [answered]], start, end) == [5_000, 0]
}
