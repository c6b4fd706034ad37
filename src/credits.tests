import ./rights { Permission }
import ./samples { layer, occasion, permission }

test "a credit that's typed in several ways appears once, as it was first written" {
  lines: List<Text> = ["Musée Lind", "City Museum", " musée  LIND ", "Muse\u{301}e Lind"]
  expect once_each(lines) == ["Musée Lind", "City Museum"]
}

test "a credit that's part of another still appears" {
  lines: List<Text> = ["Lind Estate", "Lind", "Lind Estate, Oslo"]
  expect once_each(lines) == lines
}

test "a permission is credited only while it's needed and in force" {
  first = Permission { ..permission(:any_size, "2029-12-31"), credit: "First" }
  second = Permission { ..permission(:up_to(400), "2070"), credit: "Second" }
  layers = [Layer { ..layer("1990", [first, second]), credit: "Painter" }]
  expect due_for(layers, occasion("2029-12-31")) == ["Painter", "First", "Second"]
  expect due_for(layers, occasion("2030-01-01")) == ["Painter", "Second"]
  expect due_for(layers, occasion("2061-01-01")) == ["Painter"]
}
