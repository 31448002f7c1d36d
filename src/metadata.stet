// Takes a photograph's metadata out, since it can tell where the work is kept. A position can be in
// Exif, XMP, a comment, a maker's own block or a second picture. So this copies only the parts that
// are known to say how the picture looks, and leaves the pixels as they are.
must only panic explicitly

import calls
import crc
import cursor { ByteOrder, Cursor }

pub fn removed_from(file: [u8]) -> List<u8> {
  is_jpeg = file.starts_with(jpeg_start)
  if not is_jpeg and not file.starts_with(png_start) {
    fail calls.invalid(
      "Choose a JPEG or PNG picture. A location can't be removed from any other kind of file."
    )
  }

  (if is_jpeg { clean_jpeg(file) } else { clean_png(file) }) catch _ {
    fail calls.invalid(
      "This picture is cut off, damaged or of an unusual kind, so its location can't be removed. Save it again as a JPEG or PNG."
    )
  }
}

type Unreadable {}

// ## JPEG

const jpeg_start: [u8] = [0xff, 0xd8]
const end_of_image = 0xd9
const exif_label = "Exif\0\0"

fn clean_jpeg(file: [u8]) -> List<u8> {
  var input = cursor.new(file), clean = List<u8>(), has_pixels = false, has_exif = false
  clean.extend(input.bytes(jpeg_start.size))
  loop {
    marker = next_marker(edit input)
    if marker == end_of_image { break }
    body = input.bytes(Int(input.be16()) - 2)
    match marker {
      // The frame, and the tables that decode it.
      0xc0..=0xcf | 0xdb..=0xdf => put_segment(edit clean, marker, body)

      // A scan, whose pixels follow its header.
      0xda => {
        put_segment(edit clean, marker, body)
        clean.extend(input.bytes(scan_size(input.rest)))
        has_pixels = true
      }

      // JFIF's header and Adobe's say how the colours are coded. JFIF's thumbnail is left out.
      0xe0 if body.starts_with("JFIF\0") and body.size >= 14 =>
        put_segment(edit clean, marker, concat([body[..12], [0, 0]]))
      0xee if body.starts_with("Adobe") and body.size >= 12 =>
        put_segment(edit clean, marker, body[..12])
      0xe2 if body.starts_with("ICC_PROFILE\0") => put_segment(edit clean, marker, body)

      // The label's last byte is padding, which browsers don't read.
      0xe1 if body.starts_with("Exif\0") and body.size >= exif_label.size and not has_exif => {
        if clean_exif(body[exif_label.size..]) is some(exif) {
          put_segment(edit clean, marker, concat([exif_label, exif]))
        }

        has_exif = true
      }

      // Any other application's block, or a comment.
      0xe0..=0xef | 0xfe => {}
      else => fail Unreadable {}
    }
  }

  if not has_pixels { fail Unreadable {} }
  clean.extend([0xff, end_of_image])
  clean
}

// A marker follows one or more bytes of 0xff.
fn next_marker(edit input: Cursor) -> u8 {
  if input.u8() != 0xff { fail Unreadable {} }
  loop {
    byte = input.u8()
    if byte != 0xff { return byte }
  }
}

// A scan's pixels run up to the next marker that isn't a restart. Among them, 0xff is followed
// by 0.
fn scan_size(rest: [u8]) -> Int {
  for at in 1..rest.size {
    if rest[at - 1] == 0xff and rest[at] is not 0 | 0xd0..=0xd7 | 0xff { return at - 1 }
  }

  fail Unreadable {}
}

fn put_segment(edit jpeg: List<u8>, marker: u8, body: [u8]) {
  jpeg.extend([0xff, marker])
  jpeg.put_be16(u16.of(body.size + 2) else panic("no segment is made longer than it was"))
  jpeg.extend(body)
}

// ## PNG

const png_start: [u8] = [0x89, 'P', 'N', 'G', '\r', '\n', 0x1a, '\n']

table affects_look(chunk_name: Str) -> Bool {
  "IHDR" or "PLTE" or "IDAT" or "IEND" or "tRNS" or "bKGD" or "pHYs" => true
  "gAMA" or "cHRM" or "sRGB" or "iCCP" or "sBIT" => true
  "cICP" or "mDCV" or "cLLI" => true
  "acTL" or "fcTL" or "fdAT" => true
  else                       => false
}

fn clean_png(file: [u8]) -> List<u8> {
  var input = cursor.new(file), clean = List<u8>(), has_pixels = false, has_exif = false
  clean.extend(input.bytes(png_start.size))
  loop {
    size = input.be32()
    name = input.bytes(4).utf8() else fail Unreadable {}
    body = input.bytes(size)
    if input.be32() != checksum(name, body) { fail Unreadable {} }

    if affects_look(name) {
      put_chunk(edit clean, name, body)
    } else if name == "eXIf" and not has_exif {
      tiff = body.strip_prefix(exif_label) else body
      if clean_exif(tiff) is some(exif) { put_chunk(edit clean, name, exif) }
      has_exif = true
    } else if name.bytes.first() is not some('a'..='z') {
      // A capital says that the picture can't be shown without this chunk.
      fail Unreadable {}
    }

    if name == "IDAT" { has_pixels = true }
    if name == "IEND" { break }
  }

  if not has_pixels { fail Unreadable {} }
  clean
}

fn checksum(name: Str, body: [u8]) -> u32 { crc.crc32(crc.crc32(0, name), body) }

fn put_chunk(edit png: List<u8>, name: Str, body: [u8]) {
  png.put_be32(u32.of(body.size) else panic("no chunk is made longer than it was"))
  png.extend(name)
  png.extend(body)
  png.put_be32(checksum(name, body))
}

// ## Exif

const orientation_tag = 0x0112

// Returns new Exif that only says which way is up, or none if this doesn't say.
fn clean_exif(tiff: [u8]) -> List<u8>? {
  orientation = try orientation_in(tiff)

  // A header, and a directory of one field, which holds one short number. No directory follows.
  var clean = concat(["MM\0*", [0, 0, 0, 8], [0, 1]])
  clean.put_be16(orientation_tag)
  clean.extend([0, 3, 0, 0, 0, 1, 0, orientation, 0, 0])
  clean.put_be32(0)
  clean
}

fn orientation_in(tiff: [u8]) -> u8? {
  var header = cursor.new(tiff)
  order: ByteOrder = match header.bytes(4) {
    ['I', 'I', 42, 0] => :little
    ['M', 'M', 0, 42] => :big
    else => fail Unreadable {}
  }

  var directory = cursor.new(tiff)
  _ = directory.bytes(header.u32(order))
  var fields = cursor.new(directory.bytes(Int(directory.u16(order)) * 12))
  while not fields.is_at_end() {
    var field = cursor.new(fields.bytes(12))
    if field.u16(order) != orientation_tag { continue }

    // It should be a short number, but some programs write a long one.
    (is_long, _count) = (field.u16(order) == 4, field.u32(order))
    orientation: u32 = if is_long { field.u32(order) } else { field.u16(order) }
    if 1 <= orientation <= 8 { return u8(orientation) }
  }

  none
}
