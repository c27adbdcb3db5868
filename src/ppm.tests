import shading { rgb }

test "a PPM file has a header, and then sRGB bytes" {
  file = encode(Image { rows: [[rgb(1, 0.5, 0), rgb(0, 0.002, 7)]] })
  expect file == concat(["P6\n2 1\n255\n", [255, 188, 0, 0, 7, 255]])
}

const painted = "P6# Saved by a paint program\r\n640 480\n65535# Deep\n\n"

expect parse_header("{painted}\n#12")
  == Header { size: painted.size, width: 640, height: 480, max_level: 65_535 }

test "a header that stops anywhere short of its end is cut, and not malformed" {
  expect parse_header(painted[..each(0..painted.size)]) fails :cut
}
