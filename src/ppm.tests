const painted = "P6# Saved by a paint program\r\n640 480\n65535# Deep\n\n"

expect parse_header("{painted}\n#12")
  == Header { size: painted.size, width: 640, height: 480, max_level: 65_535 }

test "a header that stops anywhere short of its end is cut, and not malformed" {
  expect parse_header(painted[..each(0..painted.size)]) fails :cut
}
