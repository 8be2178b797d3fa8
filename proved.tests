import ./src/frame { Protection }
import ./src/samples { sample_frames }

// A listener that never believed anything would also meet the claim.
test "the listener hears a frame" {
  var receiver = Receiver.new(0)
  listen(edit receiver, sample_frames(0, 3, Protection { depth: 4, parity: 4 }))
  expect receiver.next_number() == 3
}
