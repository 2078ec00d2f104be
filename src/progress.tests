import tasks
import ./notes { Estimate, Notes }

test "time left is estimated from the passes after the first, and includes the check" {
  var progress = Progress.new()
  for index, took in [10s, 2s, 4s] {
    progress.begin_pass()
    expect tasks.sleep(took) == :woke
    progress.end_pass(100 * (index + 1), 250, 5 - index)
  }

  told = Notes.tell.calls.map(call => call.args.note)
  expect told[0] is :pass_done(first) and first.time_left.seconds() == 60 and first.total == 250
  expect told[2] is :pass_done(third) and third.time_left.seconds() == 19 and third.total > 300
}

test "a long pass says that it's still reading" {
  var progress = Progress.new()
  progress.begin_pass()
  for _ in 0..12 {
    expect tasks.sleep(1s) == :woke
    for _ in 0..1024 { progress.count_entry() }
  }

  expect Notes.tell.calls.map(call => call.args.note) == [:reading(1, 5120), :reading(1, 10_240)]
}

test "it says so among unchosen entries too, but doesn't count them" {
  var progress = Progress.new()
  progress.begin_pass()
  progress.count_entry()
  expect tasks.sleep(5s) == :woke
  for _ in 0..1024 { progress.count_entry(is_chosen: false) }
  expect Notes.tell.calls.map(call => call.args.note) == [:reading(1, 1)]
}
