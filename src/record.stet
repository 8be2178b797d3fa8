// A reading as it travels: its 16 bytes, and then a CRC-32C of its number and those bytes.
//
// Each reading has its own check, so that those a wave missed can be trusted even in a frame that's
// beyond repair. The number isn't sent, but it's in the check, so a reading that has slipped to
// another's place fails. All numbers are big-endian.

import crc

// What the buoy measured at one time. The library carries any values, and judges none.
pub data Reading {
  taken_at: u32,  // Seconds, by the caller's clock.
  wave_height_cm: u16,
  wave_period_ms: u16,
  wave_direction_degrees: u16,
  wind_speed_cm_per_s: u16,
  pressure_tenths_hpa: u16,
  water_hundredths_celsius: i16,
}

const reading_size = 16
pub const record_size = reading_size + 4

pub type Record = [u8; record_size]

pub fn seal(reading: Reading, number: u32) -> Record {
  claim has_matching_check(result, number)

  var record = [u8(0); record_size]
  record.store_be32(0, reading.taken_at)
  record.store_be16(4, reading.wave_height_cm)
  record.store_be16(6, reading.wave_period_ms)
  record.store_be16(8, reading.wave_direction_degrees)
  record.store_be16(10, reading.wind_speed_cm_per_s)
  record.store_be16(12, reading.pressure_tenths_hpa)
  record.store_be16(14, u16.wrap(reading.water_hundredths_celsius))
  record.store_be32(reading_size, checksum(record[..reading_size], number))
  record
}

// Returns the reading in a record, or none if the record fails its check.
pub fn open(record: [u8], number: u32) -> Reading? {
  require record.size == record_size
  claim (result is not none) == (has_matching_check(record, number) and not is_flat(record))

  // Every field is the one that the check covered.
  claim if result is some(reading) { seal(reading, number)[..16] == record[..16] }

  check = record.load_be32(reading_size)
  if check != checksum(record[..reading_size], number) { return none }

  // A stuck radio's bytes have a matching check at some one number, and would pass for a reading.
  if check == 0 and record == [u8(0); record_size] { return none }
  if check == 0xffff_ffff and record == [u8(0xff); record_size] { return none }

  Reading {
    taken_at: record.load_be32(0),
    wave_height_cm: record.load_be16(4),
    wave_period_ms: record.load_be16(6),
    wave_direction_degrees: record.load_be16(8),
    wind_speed_cm_per_s: record.load_be16(10),
    pressure_tenths_hpa: record.load_be16(12),
    water_hundredths_celsius: i16.wrap(record.load_be16(14)),
  }
}

fn checksum(bytes: [u8], number: u32) -> u32 { crc.crc32c(crc.crc32c(0, number.be_bytes()), bytes) }

// These two say what the check is, without `checksum`, so that a slip there can't change them too.
spec fn has_matching_check(record: [u8], number: u32) -> Bool {
  record.size == 20
    and big_endian(record[16..]) == crc.crc32c_of(crc.crc32c_of(0, number.be_bytes()), record[..16])
}

spec fn is_flat(record: [u8]) -> Bool { record == [u8(0); 20] or record == [u8(0xff); 20] }

// What the buoy seals is what the shore opens, unless it can't be told from a stuck radio.
pub proof fn opens_as_sealed(reading: Reading, number: u32) {
  claim open(seal(reading, number), number) == reading or is_flat(seal(reading, number))
}

// One wrong byte is always caught, wherever it is in the record.
pub proof fn catches_a_wrong_byte(record: Record, wrong: Record, number: u32, at: Size) {
  require at < record_size,
    wrong[at] != record[at],
    wrong[..] == record[..].with_item_at(at, wrong[at])
  claim open(record, number) is none or open(wrong, number) is none

  if at < 16 {
    crc.crc32c_shows_change(crc.crc32c_of(0, number.be_bytes()), record[..16], at, wrong[at])
  }
}
