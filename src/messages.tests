test "GSM-7 has 160 septets in one part, and 153 in each of several" {
  (length, parts) = each((0, 1), (160, 1), (161, 2), (306, 2), (307, 3), (39_015, 255))
  expect billable_parts(length, :gsm7) == parts
}

test "UCS-2 has 70 units in one part, and 67 in each of several" {
  (length, parts) = each((0, 1), (70, 1), (71, 2), (134, 2), (135, 3), (17_085, 255))
  expect billable_parts(length, :ucs2) == parts
}

expect billable_parts(39_016, :gsm7) is none
expect billable_parts(17_086, :ucs2) is none
expect billable_parts(Int.max_value(), :gsm7) is none
