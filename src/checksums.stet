// Lets damage to a saved file be noticed.
import crc

// A checksum comes first, since a damaged amount would otherwise be reversed as if it had gone out.
pub fn with_checksum(body: [u8]) -> List<u8> { concat([crc.crc32(0, body).be_bytes(), body]) }

pub fn checked_body(saved: [u8]) -> [u8]? {
  checksum = try saved.be32(0)
  if checksum == crc.crc32(0, saved[4..]) { saved[4..] } else { none }
}
