fn at(time: Duration) -> MonotonicTime { MonotonicTime.distant_past() + time }

test "a file is visited once, soon after it's closed" {
  var schedule = Schedule.new()
  schedule.note_writing("a", at(0s))
  schedule.note_finished("a", at(1s))
  schedule.request("a", at(1s))
  expect schedule.next_due() == at(1200ms)
  expect schedule.take_due(at(1199ms)).is_empty()
  expect schedule.take_due(at(1200ms)) == ["a"]
  expect schedule.next_due() is none
}

test "each write puts off the visit to a file that's still open" {
  var schedule = Schedule.new()
  schedule.note_writing("a", at(0s))
  schedule.note_writing("a", at(1s))
  schedule.request("a", at(2s))
  expect schedule.next_due() == at(3s)
}

test "a removal waits for quiet as a write does, but only briefly" {
  var schedule = Schedule.new()
  schedule.note_removal("a", at(0s))
  schedule.request("a", at(100ms))
  expect schedule.is_waiting_for_quiet("a", at(199ms))
  expect not schedule.is_waiting_for_quiet("a", at(200ms))

  schedule.note_writing("a", at(100ms))
  expect schedule.next_due() == at(2100ms)
}

test "rewriting a file over and over doesn't put off its visit" {
  var schedule = Schedule.new()
  for step in 0..10 {
    schedule.note_writing("a", at(20ms * step))
    schedule.note_finished("a", at(20ms * step))
  }

  expect schedule.next_due() == at(200ms)
}

test "a difference that's found again and again doesn't put off its visit" {
  var schedule = Schedule.new()
  schedule.retry_later("a", at(0s))
  for time in [1s, 2s] { schedule.note_difference("a", at(time)) }
  expect schedule.next_due() == at(3s)
}

test "each path has its own time" {
  var schedule = Schedule.new()
  schedule.note_writing("slow", at(0s))
  for name in ["b", "a"] { schedule.request(name, at(1s)) }
  expect schedule.next_due() == at(1s)
  expect schedule.take_due(at(1s)) == ["a", "b"]
  expect schedule.next_due() == at(2s)
}

test "an event doesn't have to wait for a retry" {
  var schedule = Schedule.new()
  for name in ["closed", "idle", "requested", "written"] { schedule.retry_later(name, at(0s)) }
  schedule.note_finished("closed", at(1s))
  schedule.request("requested", at(1s))
  schedule.note_writing("written", at(1s))
  expect schedule.take_due(at(3s)) == ["closed", "requested", "written"]
  expect schedule.next_due() == at(30s)
}
