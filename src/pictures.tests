// Small picture files for tests, put together as a camera or an editor would.
import codec
import crc

// Each is 16 pixels by 8, white on the left and black on the right, and has no metadata.
pub const plain_jpeg: List<u8> = codec.from_base64(
  "/9j/2wCEABALDA4MChAODQ4SERATGCgaGBYWGDEjJR0oOjM9PDkzODdASFxOQERXRTc4UG1RV19iZ2hnPk1xeXBkeFxlZ2MBERISGBUYLxoaL2NCOEJjY2NjY2NjY2NjY2NjY2NjY2NjY2NjY2NjY2NjY2NjY2NjY2NjY2NjY2NjY2NjY2NjY//AAAsIAAgAEAEBEQD/xADSAAABBQEBAQEBAQAAAAAAAAAAAQIDBAUGBwgJCgsQAAIBAwMCBAMFBQQEAAABfQECAwAEEQUSITFBBhNRYQcicRQygZGhCCNCscEVUtHwJDNicoIJChYXGBkaJSYnKCkqNDU2Nzg5OkNERUZHSElKU1RVVldYWVpjZGVmZ2hpanN0dXZ3eHl6g4SFhoeIiYqSk5SVlpeYmZqio6Slpqeoqaqys7S1tre4ubrCw8TFxsfIycrS09TV1tfY2drh4uPk5ebn6Onq8fLz9PX29/j5+v/aAAgBAQAAPwD0Cvn+v//Z"
) else never

pub const plain_png: List<u8> = codec.from_base64(
  "iVBORw0KGgoAAAANSUhEUgAAABAAAAAICAAAAADVHSBLAAAAGUlEQVR4nGL5zwABjFCaiQEN0EcAEAAA//+NWAETjXP8rwAAAABJRU5ErkJggg=="
) else never

// A PNG of one pixel.
pub const one_pixel: List<u8> = codec.from_base64(
  "iVBORw0KGgoAAAANSUhEUgAAAAEAAAABCAYAAAAfFcSJAAAADUlEQVR42mP8z8BQDwAEhQGAhKmMIQAAAABJRU5ErkJggg=="
) else never

// ## Exif and XMP

pub type Order = big | little

fn Order.bytes(self, size: Int, numbers: [Int]) -> List<u8> {
  numbers.flat_map(number => {
    lowest_first = List.filled_by(size, i => u8.wrap(number >> (8 * i)))
    if self is :little { lowest_first } else { lowest_first.reversed() }
  })
}

fn Order.header(self) -> List<u8> {
  concat([if self is :little { "II" } else { "MM" }, @bytes(2, [42]), @bytes(4, [8])])
}

// A value that takes over four bytes is given by its offset.
fn Order.field(self, tag: Int, kind: Int, count: Int, value: [u8]) -> List<u8> {
  concat([@bytes(2, [tag, kind]), @bytes(4, [count]), value])
}

fn Order.directory(self, fields: [List<u8>]) -> List<u8> {
  concat([@bytes(2, [fields.size]), fields.flat_map(it => it), @bytes(4, [0])])
}

fn Order.orientation(self, turn: Int) -> List<u8> { @field(0x0112, 3, 1, @bytes(2, [turn, 0])) }

// 6°20′N 5°37′E, as Exif's six fractions.
pub fn Order.position(self) -> List<u8> { @bytes(4, [6, 1, 20, 1, 0, 1, 5, 1, 37, 1, 0, 1]) }

// Exif that has a make of camera, an orientation and the position. 6 is a quarter turn.
pub fn located_exif(order: Order, turn: Int) -> List<u8> {
  concat([
    order.header(),
    order.directory([
      order.field(0x010f, 2, 4, "Cam\0"),
      order.orientation(turn),
      order.field(0x8825, 4, 1, order.bytes(4, [50])),
    ]),
    order.directory([
      order.field(1, 2, 2, "N\0\0\0"),
      order.field(2, 5, 3, order.bytes(4, [104])),
      order.field(3, 2, 2, "E\0\0\0"),
      order.field(4, 5, 3, order.bytes(4, [128])),
    ]),
    order.position(),
  ])
}

// Exif that has nothing but an orientation.
pub fn bare_exif(turn: Int) -> List<u8> {
  Order.big.header() + Order.big.directory([Order.big.orientation(turn)])
}

pub const located_xmp = `<x:xmpmeta xmlns:x="adobe:ns:meta/"><rdf:Description exif:GPSLatitude="6,20.0N" exif:GPSLongitude="5,37.0E"/></x:xmpmeta>`

// ## JPEG

pub fn segment(marker: u8, body: [u8]) -> List<u8> {
  concat([[0xff, marker], Order.big.bytes(2, [body.size + 2]), body])
}

// The label's last byte is only padding, and browsers don't read it.
pub fn exif_segment(exif: [u8], padding: u8 = 0) -> List<u8> {
  segment(0xe1, concat(["Exif\0", [padding], exif]))
}

pub fn xmp_segment() -> List<u8> { segment(0xe1, "http://ns.adobe.com/xap/1.0/\0{located_xmp}") }

// The plain JPEG, with segments before and after its pixels.
pub fn jpeg_with(early: [u8], late: [u8] = []) -> List<u8> {
  end = plain_jpeg.size - 2
  concat([plain_jpeg[..2], early, plain_jpeg[2..end], late, plain_jpeg[end..]])
}

pub fn phones_jpeg() -> List<u8> {
  jpeg_with(exif_segment(located_exif(:little, 6)) + xmp_segment())
}

// ## PNG

pub fn chunk(name: Str, body: [u8]) -> List<u8> {
  named = concat([name, body])
  concat([Order.big.bytes(4, [body.size]), named, Order.big.bytes(4, [Int(crc.crc32(0, named))])])
}

// The plain PNG, with chunks before and after its pixels.
pub fn png_with(early: [u8], late: [u8] = []) -> List<u8> {
  (start, end) = (33, plain_png.size - 12)
  concat([plain_png[..start], early, plain_png[start..end], late, plain_png[end..]])
}
