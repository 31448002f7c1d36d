import ./pictures {
  bare_exif, chunk, exif_segment, jpeg_with, located_exif, Order, phones_jpeg, plain_jpeg,
  plain_png, png_with, segment, xmp_segment,
}

fn is_refused(file: [u8]) -> Bool {
  _ = removed_from(file) catch refusal { return refusal.kind is :invalid }
  false
}

fn located_png() -> List<u8> { png_with(chunk("eXIf", located_exif(:big, 6))) }

expect removed_from(plain_jpeg) == plain_jpeg and removed_from(plain_png) == plain_png

test "a file that's cut off anywhere is refused" {
  file = each(phones_jpeg(), located_png())
  expect removed_from(file).size < file.size
  for size in 0..file.size { expect is_refused(file[..size]) }
}

test "Exif that's cut off before its orientation is refused, even in a whole file" {
  exif = located_exif(:little, 6)[..each(0..34)]
  expect is_refused(jpeg_with(exif_segment(exif))) and is_refused(png_with(chunk("eXIf", exif)))
}

test "Exif whose orientation means nothing is left out" {
  expect removed_from(jpeg_with(exif_segment(located_exif(:big, each(0, 9, 262))))) == plain_jpeg
}

test "a JPEG keeps its orientation, and nothing else of its Exif, however that's written" {
  (order, turn) = (each(Order.big, :little), each(1..9))
  for padding in 0..=255 {
    expect removed_from(jpeg_with(exif_segment(located_exif(order, turn), u8(padding))))
      == jpeg_with(exif_segment(bare_exif(turn)))
  }
}

test "an orientation is kept if it's a long number, or has a JPEG's label in a PNG" {
  long: List<u8> = concat(["MM\0*", [0, 0, 0, 8, 0, 1, 1, 0x12, 0, 4, 0, 0, 0, 1, 0, 0, 0, 6]])
  expect removed_from(png_with(chunk("eXIf", concat(["Exif\0\0", long]))))
    == png_with(chunk("eXIf", bare_exif(6)))
}

test "a JPEG keeps each of its scans whole, and loses what's between them" {
  scan = segment(0xda, [1, 1, 0, 0, 0x3f, 0]) + [7, 0xff, 0, 8, 0xff, 0xd0, 9, 0xff, 0xff, 0xd7, 1]
  expect removed_from(jpeg_with([], scan + xmp_segment() + [0xff] + xmp_segment() + scan))
    == jpeg_with([], scan + scan)
}

test "a part that isn't understood, or has the wrong size or checksum, is refused" {
  expect is_refused(jpeg_with(segment(0xf7, "?"))) and is_refused(png_with(chunk("CgBI", "?")))
  expect is_refused(jpeg_with([0xff, 0xe1, 0, each(0, 1, 3)]))
  expect is_refused(located_png().replace("Cam", "Com"))
}

test "a file with no pixels is refused" {
  expect is_refused([0xff, 0xd8, 0xff, 0xd9]) and is_refused(plain_png[..33] + chunk("IEND", ""))
}
