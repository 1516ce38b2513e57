// The bytes of a saved ledger: a marker, the ledger, and a checksum of both. Without the checksum,
// most damage would still decode, and could turn one person's rejection into another's.
import bytes
import crc
import ./ledger { Ledger }

const marker = "LEDGER 2\n"
const checksum_size = 4

pub fn encode(ledger: Ledger) -> List<u8> {
  claim is_intact(result)
  claim decode(result) == ledger

  var saved = copy marker.bytes
  bytes.encode_to(ledger, edit saved)
  saved.put_be32(crc.crc32(0, saved))
  saved
}

// Returns none if the ledger is damaged, or has no checksum.
pub fn decode(saved: [u8]) -> Ledger? {
  claim result is none or is_intact(saved)

  if not is_intact(saved) { return none }
  bytes.try_decode<Ledger>(saved[marker.size..saved.size - checksum_size])
}

pub fn is_intact(saved: [u8]) -> Bool {
  end = saved.size - checksum_size
  end >= marker.size and saved.starts_with(marker) and saved.be32(end) == crc.crc32(0, saved[..end])
}

// A saved ledger is refused if any one of its bytes has changed.
pub proof fn damage_is_refused(ledger: Ledger, damaged: [u8], at: Int, byte: u8) {
  require 0 <= at < encode(ledger).size and byte != encode(ledger)[at]
  require damaged == encode(ledger).with_item_at(at, byte)
  claim decode(damaged) is none

  saved = encode(ledger)
  end = saved.size - checksum_size
  if at < end { crc.crc32_shows_change(0, saved[..end], at, byte) }
}
