// Rules about everything that the receiver tells its caller.

import ./src/receiver { Delivery, Event, Receiver }
import ./src/record

// Stands for a caller, whatever state its receiver is in and whatever has arrived.
pub fn listen(edit receiver: Receiver, chunk: [u8]) {
  // Each reading that's delivered is the one that has just passed its check, under the same number.
  claim before believe(number, reading) { last record.open(_, number) returned some(reading) }

  // Nothing that arrives can hang the shore.
  claim terminates

  receiver.feed(chunk, event => hear(event))
  receiver.flush(event => hear(event))
}

// Stands for a caller that changes the reach, to any number at all.
pub fn change_reach(edit receiver: Receiver, reach: Int) -> Bool {
  claim terminates

  receiver.set_reach(reach, event => hear(event))
}

fn hear(event: Event) {
  if event is :reading(delivery) { believe(delivery.number, delivery.reading) }
}

fn believe(_number: u32, _reading: record.Reading) {}
