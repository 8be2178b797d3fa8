// Gives the ledger a frame as the receiver does, and returns the runs that were written off.
fn Ledger.take_frame(edit self, first_number: u32, lost: [Bool]) -> List<(Int, Int)> {
  for index, is_lost in lost {
    if not is_lost { _ = @mark(u32(first_number + index)) }
  }

  arrival = Arrival { first_number, lost }
  var runs = List<(Int, Int)>(), from = u32(0)
  while @next_write_off(arrival, @reach, from) is some(run) {
    runs.push((Int(run.first_number), Int(run.count)))
    from = run.first_number + run.count
  }

  @advance(arrival)
  runs
}

test "an owed reading is recovered once" {
  var ledger = Ledger.new(5, 100)
  expect ledger.take_frame(7, [false, true]).is_empty()
  expect ledger.next_number == 9 and ledger.owed_count() == 3
  expect [ledger.mark(4), ledger.mark(5), ledger.mark(5), ledger.mark(7), ledger.mark(9)]
    == [:repeat, :recovered, :repeat, :repeat, :new]
  expect ledger.owed_count() == 2
}

test "one run is written off across what was owed, what was skipped and what was lost" {
  var ledger = Ledger.new(0, 2)
  expect ledger.take_frame(0, [false, true, true]).is_empty()
  expect ledger.take_frame(50, [true, true, false, true, true, false]) == [(1, 51), (53, 1)]
  expect ledger.owed_count() == 1 and ledger.is_owed(54)
}

test "with no reach, nothing is owed or written off" {
  var ledger = Ledger.new(0, 0)
  expect ledger.take_frame(50, [true, false, true]).is_empty()
  expect ledger.next_number == 53 and ledger.owed_count() == 0 and ledger.mark(52) == :repeat
}

test "at the longest reach, numbers that share a slot aren't confused" {
  start = each(u32(0), 9_999, 0xffff_ffff - 20_001)
  var ledger = Ledger.new(start, max_reach)
  expect ledger.take_frame(start + 9_999, [true]).is_empty() and ledger.owed_count() == 10_000
  expect ledger.take_frame(start + 10_000, [false]) == [(start, 1)] and ledger.owed_count() == 9_999
  expect ledger.mark(start) == :repeat and ledger.mark(start + 10_000) == :repeat
  expect ledger.take_frame(start + 20_000, [false]) == [(start + 1, 9_999)]
  expect ledger.owed_count() == 9_999 and ledger.mark(start + 10_001) == :recovered
}

test "a shorter reach drops what's beyond it, and cuts a run that straddles it" {
  var ledger = Ledger.new(0, 100)
  expect ledger.take_frame(3, [false, true, true, true, false]).is_empty()
  expect ledger.next_write_off(no_arrival, 8, 0) is none
  expect ledger.next_write_off(no_arrival, 2, 0) == Gap { first_number: 0, count: 3 }
  expect ledger.next_write_off(no_arrival, 2, 3) == Gap { first_number: 4, count: 2 }
  expect ledger.next_write_off(no_arrival, 2, 6) is none

  ledger.set_reach(2)
  expect ledger.next_number == 8 and ledger.owed_count() == 1 and ledger.is_owed(6)
}

test "a longer reach takes no stale slot for an owed reading" {
  start = each(u32(0), 9_999, 0xffff_ffff - 20_001)
  var ledger = Ledger.new(start, max_reach)
  expect ledger.take_frame(start + 9_999, [true]).is_empty()  // This sets every slot.
  ledger.set_reach(3)
  expect ledger.take_frame(start + 20_000, [false]) == [(start + 9_997, 10_001)]

  ledger.set_reach(max_reach)
  expect ledger.owed_count() == 2 and ledger.mark(start + 19_997) == :repeat
  expect ledger.mark(start + 19_998) == :recovered
}
