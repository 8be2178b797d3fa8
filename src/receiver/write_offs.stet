// Tells the caller of the owed readings that the buoy no longer keeps.

part of receiver

// Moves the count past a frame, and reports the owed readings that this puts out of reach.
fn move_count(edit ledger: Ledger, arrival: Arrival, on_event: fn(Event)) {
  claim ledger.next_number == max((old ledger).next_number, arrival.end())
  claim ledger.reach == (old ledger).reach
  claim every tell(event, _) returned _ { event is :written_off(_) }
  claim every number: u32 {
    has_closed(number) == (old ledger).writes_off(arrival, ledger.reach, number)
      and ledger.is_owed(number)
        == ((old ledger).is_outstanding(arrival, number)
          and number >= ledger.next_number - ledger.reach)
  }

  // The runs are whole, and come lowest first.
  claim before tell(event, _) {
    event is :written_off(run)
      and run.count > 0
      and (every number: u32 {
        if run.has(number) { (old ledger).writes_off(arrival, (old ledger).reach, number) }
      })
      and every number: u32 {
        if has_closed(number) { number + 1 < run.first_number }
      }
  }

  report_write_offs(ledger, arrival, ledger.reach, on_event)
  ledger.advance(arrival)
}

// Reports the readings that are about to fall out of reach, by an arrival or by a new reach.
fn report_write_offs(ledger: Ledger, arrival: Arrival, reach: Reach, on_event: fn(Event)) {
  claim every tell(event, _) returned _ { event is :written_off(_) }
  claim every number: u32 {
    has_closed(number) == ledger.writes_off(arrival, reach, number)
  }

  // The runs are whole, and come lowest first.
  claim before tell(event, _) {
    event is :written_off(run)
      and run.count > 0
      and (every number: u32 {
        if run.has(number) { ledger.writes_off(arrival, reach, number) }
      })
      and every number: u32 {
        if has_closed(number) { number + 1 < run.first_number }
      }
  }

  var from = u32(0)
  while ledger.next_write_off(arrival, reach, from) is some(run) {
    invariant from == 0 or not ledger.writes_off(arrival, reach, from)
    invariant every number: u32 {
      has_closed(number) == (number < from and ledger.writes_off(arrival, reach, number))
    }

    decreases max(ledger.next_number, arrival.end()) - from

    tell(:written_off(run), on_event)
    from = u32(run.end())
  }
}
