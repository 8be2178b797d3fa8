// Protects a buoy's readings with interleaved Reed-Solomon parity, and repairs them on shore.
//
// The buoy calls `pack` and `afford`, which are in src/sender.stet. The shore keeps a `Receiver`,
// which is in src/receiver.stet. src/frame.stet describes what goes over the air.

pub module

// Nobody can reach a buoy to restart it, and the shore has to survive whatever arrives.
must not panic

import ./src/receiver
import ./src/sender
