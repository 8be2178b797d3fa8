// Protects a buoy's readings with interleaved Reed-Solomon parity, and repairs them on shore.

// Nobody can reach a buoy to restart it, and the shore has to survive whatever arrives.
must not panic

import ./src/receiver
import ./src/sender
