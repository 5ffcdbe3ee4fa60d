type Offset = Int where 0 <= it < page_size
type FittingPage = Page where it.body.size <= max_body_size

test "a page reads back from its image" (page: FittingPage, number: PageNumber) {
  expect from_image(page.image(number)) == (number, page)
}

test "a full page reads back" {
  page = Page { kind: :objects, body: List.filled(max_body_size, u8(0xff)) }
  expect from_image(page.image(7)) == (7, page)
}

test "a changed bit is noticed anywhere in an image" (at: Offset) {
  var image = Page { kind: :ids, body: [1, 2, 3] }.image(7)
  image[at] ^= each(1, 0x80)
  expect from_image(image) is none
}

test "zeros and a torn image aren't pages" {
  expect from_image(List.filled(page_size, u8(0))) is none
  expect from_image(Page { kind: :free }.image(7)[..512]) is none
}

// This is the CRC-64/XZ of the bytes 4, 1, 7, 8, 9.
test "a page's fingerprint is the one that saved journals have" {
  expect Page { kind: :branch, height: 1, body: [7, 8, 9] }.fingerprint() == 0xddf9_7a86_b14a_978b
}
