// A page, and its image on disk. An image is laid out as follows, with little-endian numbers:
//
//     checksum (4)  kind (1)  height (1)  body size (2)  page number (8)  body  zeros
import crc

pub const page_size = 4096
const heading_size = 16
pub const max_body_size = page_size - heading_size

pub type PageNumber = Int where 0 <= it < 1 << 48

// A kind is saved as its position here, so add new ones at the end.
pub type Kind = file_header | journal_header | free | summary | branch | objects | ids | history

// The height is how far a branch is above the leaves of its tree. In memory, a body can outgrow
// `max_body_size` until its tree splits it.
pub data Page { kind: Kind, height: u8 = 0, body: List<u8> = [] }

// The store's files don't hold what this program wrote.
pub data Damaged { problem: Text }

pub fn damaged_page(number: Int, problem: Str) -> Damaged {
  Damaged { problem: "page {number} {problem}" }
}

pub fn Page.image(self, number: PageNumber) -> List<u8> {
  require @body.size <= max_body_size

  var image = List.filled(page_size, u8(0))
  image[4] = u8(Int(@kind))
  image[5] = @height
  image.store_le16(6, u16(@body.size))
  image.store_le64(8, u64(number))
  image[heading_size..heading_size + @body.size].copy_from(@body)
  checksum = crc.crc32c(0, image[4..])
  image.store_le32(0, checksum)
  image
}

// Tells one version of a page from another. Journals save this, so it can't change.
pub fn Page.fingerprint(self) -> u64 { crc.crc64(crc.crc64(0, [u8(Int(@kind)), @height]), @body) }

// Returns the page and the number that it was written as, or none if the image is damaged.
pub fn from_image(image: [u8]) -> (PageNumber, Page)? {
  claim never panics

  if image.size != page_size or image.load_le32(0) != crc.crc32c(0, image[4..]) { return none }

  kind = try Kind.all.get(image[4])
  number = try PageNumber.of(try image.le_i64(8))
  body = try image.slice(heading_size, heading_size + Int(image.load_le16(6)))
  (number, Page { kind, height: image[5], body })
}
