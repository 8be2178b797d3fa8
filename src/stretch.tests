import random
import ./harm { ruin }
import ./samples { sample_frame, sample_layout }

type Offset = Int where -12 <= it <= 12

test "a stretch of parity rebuilds a record wherever it is, and one with a wrong byte doesn't" (
  protection: Protection,
  offset: Offset,
  seed: u32,
) {
  var rng = random.new(seed)
  layout = sample_layout(edit rng, protection)
  sent = sample_frame(layout)
  var heard = copy sent
  ruin(edit heard[14 + 20 * rng.below(layout.count)..][..20], edit rng)
  ruin(edit heard[layout.marker_at(:middle)..], edit rng)

  depth = Int(protection.depth)
  size = 20.round_up(depth) + 4.round_up(depth)
  room = Size.of(depth * protection.parity - size) else return
  at = layout.marker_at(:middle) + 14 + depth * rng.below(room / depth + 1)
  var view = rng.bytes(sent.size), mended = copy heard
  view[at + offset..][..size].copy_from(sent[at..at + size])
  mend(layout, edit mended, view)
  expect mended == sent[..layout.marker_at(:middle)] + heard[layout.marker_at(:middle)..]

  view[at + offset + size / 2] ^= 1
  mended = copy heard
  mend(layout, edit mended, view)
  expect mended == heard
}

test "a stretch is found among a stuck radio's bytes" {
  layout = Layout { first_number: 0, count: 2, protection: Protection { depth: 32, parity: 64 } }
  sent = sample_frame(layout)
  var mended = List.filled(sent.size, each(u8(0), 0xff))
  var view = copy mended

  // Two records take three rows of parity, which begins at byte 68.
  at = 68 + 32 * 30
  view[at + each(-12, 0, 12)..][..96].copy_from(sent[at..at + 96])
  mend(layout, edit mended, view)
  expect mended[14..54] == sent[14..54]
}
