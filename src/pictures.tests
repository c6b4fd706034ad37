import codec
import ./sample_files { png, real_jpeg, real_png }

fn measure_hex(hex: Str) -> Picture? {
  measure(codec.from_hex(hex.replace(" ", "")) else panic("that isn't hex"))
}

const large_jpeg = Picture { format: :jpeg, width: 3000, height: 2000 }

test "whole files from a real encoder are measured" {
  expect measure(real_png) == Picture { format: :png, width: 300, height: 8 }
  expect measure(real_jpeg) == Picture { format: :jpeg, width: 300, height: 8 }
}

test "a PNG is measured by its header" {
  expect measure(png(600, 800)) == Picture { format: :png, width: 600, height: 800 }
  expect measure(png(each(0, 1_000_001, 0xffff_ffff), 800)) is none
  expect measure(png(600, 800)[..each(0..24)]) is none
}

test "a JPEG is measured by its own frame, and not by its thumbnail's" {
  expect measure_hex("ffd8 ffc0 0011 08 07d0 0bb8") == large_jpeg
  thumbnail = "ffe1 000d ffd8 ffc0 0011 08 0010 0010"
  expect measure_hex("ffd8 {thumbnail} ff ffc2 0011 08 07d0 0bb8") == large_jpeg
}

test "a JPEG whose first frame may not give its size is refused" {
  expect measure_hex("ffd8 ffc0 0011 08 0000 0bb8") is none            // Its height comes later.
  expect measure_hex("ffd8 ffde 0002 ffc0 0011 08 0010 0010") is none  // Larger frames follow.
  expect measure_hex(each("ffd8", "ffd8 ffe0 0000", "ffd8 ffe0 ffff", "ffd8 ffd9")) is none
}
