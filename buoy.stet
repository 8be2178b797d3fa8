// Protects a buoy's readings with interleaved Reed-Solomon parity, and repairs them on shore.
//
// The buoy calls `pack`, `answer` and `afford`, which are in src/sender.stet, and `read_reply`. The
// shore keeps a `Receiver`, which is in src/receiver.stet. src/frame.stet and src/reply.stet
// describe what goes over the air.

pub module

// Nobody can reach a buoy to restart it, and both ends have to survive whatever arrives.
must not panic

import ./src/receiver
import ./src/sender
