// Protects a buoy's readings with interleaved Reed-Solomon parity, and repairs them on shore.

import ./src/receiver
import ./src/sender
