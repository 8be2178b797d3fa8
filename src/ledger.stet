// The shore's count, and the readings behind it that the buoy still owes.

import ./frame { number_limit }

// The most readings that a buoy can be said to keep.
export const max_reach = 10_000

// How many of its latest readings the buoy keeps. With 0, nothing is ever owed.
pub type Reach = Int where 0 <= it <= max_reach

// A run of consecutive numbers, whose readings haven't been delivered.
pub data Gap { first_number: u32, count: u32 }

pub fn Gap.end(self) -> Int { Int(@first_number) + @count }

pub type Mark =
  // It's numbered at or past the shore's next number.
  | new
  // It was owed until now.
  | recovered
  // Any other, such as one that was delivered or written off before.
  | repeat

// What a frame brought. For each of its readings, `lost` says whether it failed its check.
pub data Arrival { first_number: u32, lost: [Bool] } where first_number + lost.size <= number_limit

pub fn Arrival.end(self) -> u32 { u32(@first_number + @lost.size) }

// What the ledger is asked about when no frame has come. It skips and loses nothing, and doesn't
// move the count, so what's lacking after it is just what's owed now.
pub const no_arrival = Arrival { first_number: 0, lost: [] }

pub type Ledger {
  // This never goes back.
  pub readonly next_number: u32,
  pub readonly reach: Reach,
  // Whether each number within reach is owed, at `number % max_reach`. The other slots are stale.
  slots: [Bool; max_reach],
}

pub fn Ledger.new(next_number: u32, reach: Reach) -> Ledger {
  claim result.next_number == next_number and result.reach == reach
  claim every number: u32 { not result.is_owed(number) }

  Ledger { next_number, reach, slots: [false; max_reach] }
}

// Returns the lowest number that's within reach while the count is at `next_number`.
fn Ledger.oldest(self, next_number: u32) -> u32 { u32(max(Int(next_number) - @reach, 0)) }

pub fn Ledger.is_owed(self, number: u32) -> Bool {
  claim if result { @next_number - @reach <= number < @next_number }

  @oldest(@next_number) <= number < @next_number and @slots[number % max_reach]
}

pub fn Ledger.owed_count(self) -> Size {
  spec oldest = max(@next_number - @reach, 0)

  claim result == range_list(oldest, @next_number).count(number => @is_owed(u32(number)))

  var count = 0
  for number in @oldest(@next_number)..@next_number { count += Int(@is_owed(number)) }
  count
}

// Returns the first run of owed readings at or after `from`.
pub fn Ledger.next_owed(self, from: u32) -> Gap? {
  claim if result is some(run) { @is_first_owed_run(run, from) }
  claim if result is none {
    every number: u32 { number < from or not @is_owed(number) }
  }

  @next_run(no_arrival, from, @next_number)
}

// Takes note of a delivery. A new reading only counts once `advance` is given its frame.
pub fn Ledger.mark(edit self, number: u32) -> Mark {
  claim (result == :new) == (number >= @next_number)
  claim (result == :recovered) == (old self).is_owed(number)

  // It's no longer owed, and nothing else changes.
  claim every other: u32 {
    @is_owed(other) == ((old self).is_owed(other) and other != number)
  }

  claim @next_number == old @next_number and @reach == old @reach

  if number >= @next_number { return :new }
  if not @is_owed(number) { return :repeat }

  @slots[number % max_reach] = false
  :recovered
}

// A reading is written off when it's still lacking, and falls out of reach. That happens when a
// frame moves the count or the reach is shortened, so this takes both an arrival and a reach. It
// returns the first such run at or after `from`, and leaves the change to `advance` or `set_reach`.
pub fn Ledger.next_write_off(self, arrival: Arrival, reach: Reach, from: u32) -> Gap? {
  claim if result is some(run) {
    from <= run.first_number < run.end() <= max(@next_number, arrival.end())
      and not @writes_off(arrival, reach, u32(run.end()))
  }

  claim every number: u32 {
    if number >= from and (result is none or (result is some(run) and number < run.end())) {
      @writes_off(arrival, reach, number) == (result is some(run) and run.has(number))
    }
  }

  if @reach == 0 { return none }

  next_number = max(@next_number, arrival.end())
  @next_run(arrival, from, u32(max(Int(next_number) - reach, 0)))
}

// Moves the count past a frame. What it lost is then owed, and so is what it skipped, as far back
// as the reach goes.
pub fn Ledger.advance(edit self, arrival: Arrival) {
  claim @next_number == max(old @next_number, arrival.end()) and @reach == old @reach
  claim every number: u32 {
    @is_owed(number)
      == ((old self).is_outstanding(arrival, number) and number >= @next_number - @reach)
  }

  start = max(@next_number, @oldest(arrival.end()))
  for number in start..arrival.end() {
    // Each new number takes over the slot of one that has fallen out of reach.
    invariant every done in start..number { @slots[done % max_reach] == arrival.lacks(u32(done)) }

    // So the slots of those that stay are left alone.
    invariant every kept in @oldest(arrival.end())..@next_number {
      @slots[kept % max_reach] == (old @slots)[kept % max_reach]
    }

    @slots[number % max_reach] = arrival.lacks(number)
  }

  @next_number = max(@next_number, arrival.end())
}

// Changes the reach. A shorter one drops what's beyond it, and a longer one brings nothing back,
// since each number that it takes in has been delivered or written off, or was never awaited.
pub fn Ledger.set_reach(edit self, reach: Reach) {
  claim @reach == reach and @next_number == old @next_number
  claim every number: u32 {
    @is_owed(number) == ((old self).is_owed(number) and number >= @next_number - reach)
  }

  claim if reach == old @reach { identical(self, old self) }

  kept_from = @oldest(@next_number)
  @reach = reach
  for number in @oldest(@next_number)..kept_from { @slots[number % max_reach] = false }
}

// Returns the first run in `from..to` of readings that are still lacking after a frame.
fn Ledger.next_run(self, arrival: Arrival, from: u32, to: u32) -> Gap? {
  claim if result is some(run) {
    from <= run.first_number < run.end() <= to
      and (run.end() == to or not @is_outstanding(arrival, u32(run.end())))
  }

  claim every number: u32 {
    if from <= number < if result is some(run) { run.end() } else { to } {
      @is_outstanding(arrival, number) == (result is some(run) and run.has(number))
    }
  }

  var start = max(from, @oldest(@next_number))
  while start < to and not @lacks(arrival, start) { start += 1 }

  if start >= to { return none }

  var end = start
  while end < to and @lacks(arrival, end) {
    decreases to - end

    // A frame may skip billions of numbers, so those are passed in one step.
    is_skipped = @next_number <= end < arrival.first_number
    end = if is_skipped { min(arrival.first_number, to) } else { end + 1 }
  }

  Gap { first_number: start, count: end - start }
}

fn Ledger.lacks(self, arrival: Arrival, number: u32) -> Bool {
  if number < @next_number { @is_owed(number) } else { arrival.lacks(number) }
}

// Whether the frame skipped or lost a number.
fn Arrival.lacks(self, number: u32) -> Bool {
  number < @first_number or (number < @end() and @lost[number - @first_number])
}

pub spec fn Gap.has(self, number: Int) -> Bool { @first_number <= number < @first_number + @count }

// Whether a delivery of this number would be new or recovered.
pub spec fn Ledger.awaits(self, number: u32) -> Bool { number >= @next_number or @is_owed(number) }

// Whether this is the lowest run of owed readings at or after `from`, and the whole of it.
pub spec fn Ledger.is_first_owed_run(self, run: Gap, from: Int) -> Bool {
  from <= run.first_number < run.end() <= @next_number and every number: u32 {
    if from <= number <= run.end() { @is_owed(number) == run.has(number) }
  }
}

// Whether a number was owed before a frame, or is one that it newly skipped or lost.
pub spec fn Ledger.is_outstanding(self, arrival: Arrival, number: u32) -> Bool {
  @is_owed(number)
    or @next_number <= number < arrival.first_number
    or (number >= @next_number and arrival.lost.get(number - arrival.first_number) == true)
}

// Whether a number is outstanding after a frame, and beyond a reach.
pub spec fn Ledger.writes_off(self, arrival: Arrival, reach: Int, number: u32) -> Bool {
  @reach > 0
    and @is_outstanding(arrival, number)
    and number < max(@next_number, arrival.end()) - reach
}

// Whether a number is owed now, but is beyond another reach.
pub spec fn Ledger.drops(self, reach: Int, number: u32) -> Bool {
  @is_owed(number) and number < @next_number - reach
}
