// A page of the journal holds one night. This is how it's saved.
import bytes { Bytes }
import time { Date }
import ./checksums { checked_body, with_checksum }
import ./nights { Night }

// `first_date` shows whether the journal's earliest pages have been lost.
pub data Page { first_date: Date, night: Night }
Page is Bytes { is_saved = true }

pub fn encode_page(page: Page) -> List<u8> {
  claim decode_page(result) == page

  with_checksum(bytes.encode(page))
}

pub fn decode_page(saved: [u8]) -> Page? { bytes.try_decode<Page>(try checked_body(saved)) }
