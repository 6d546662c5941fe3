import ./hours { Hours }

test "a pack's bytes are laid out as README.md says" {
  night = Rule {
    area: Rect { min_x: 260, min_y: 3, max_x: 261, max_y: 4 },
    speed: 10,
    hours: Hours { start: 22 * 60, length: 8 * 60 },
  }

  packed = Pack {
    id: 0xa0a1_a2a3_a4a5_a6a7,
    coverage: Rect { min_x: 256, min_y: 0, max_x: 351, max_y: 63 },
    top_speed: 25,
    default_speed: 6,
    rules: [night],
    page_size: unpaged,
  }

  expected = "01 a0a1a2a3a4a5a6a7 0100 0000 015f 003f 19 06 0001 0104 0003 0105 0004 0a 0528 01e0"
  expect codec.hex(packed.encode()) == expected.replace(" ", "")

  (page_size, padding) = each((17, 0), (34, 0), (35, 1), (8, 6), (33, 32), (4_096, 4_062))
  expect Pack { ..packed, page_size }.encode() == packed.encode() + List.filled(padding, u8(255))
}

test "each 13 bytes after the header hold a rule" {
  (memory, rules) = each((34, 1), (46, 1), (47, 2), (Int.max_value(), 65_535))
  expect Flash { memory }.capacity() == rules
}

test "only whole pages hold rules" {
  (memory, page_size, rules) =
    each((47, 8, 1), (48, 8, 2), (94, 47, 5), (127, 64, 3), (Int.max_value(), 4_096, 65_535))
  expect Flash { memory, page_size }.capacity() == rules
}

test "there's no room unless the whole pages hold a rule" {
  expect has_room(34, 17) and has_room(40, 8) and has_room(64, 64)
  expect not has_room(39, 8) and not has_room(63, 32) and not has_room(63, 64)
}
