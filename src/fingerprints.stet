// A page's fingerprint tells it from the same night's page in other books.
import bytes { Bytes }
import time { Date }
import xxh
import ./checksums { checked_body, with_checksum }

// A night may have one though it has no page, if that was lost or its export was interrupted. An
// earlier version's page has none until the next new night.
pub data Fingerprints { by_night: Map<Date, u64> = Map() }
Fingerprints is Bytes { is_saved = true }

pub fn fingerprint(page: [u8]) -> u64 { xxh.xxh64(page) }

pub fn encode_fingerprints(fingerprints: Fingerprints) -> List<u8> {
  claim decode_fingerprints(result) == fingerprints

  with_checksum(bytes.encode(fingerprints))
}

pub fn decode_fingerprints(saved: [u8]) -> Fingerprints? {
  bytes.try_decode<Fingerprints>(try checked_body(saved))
}
