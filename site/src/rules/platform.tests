import ./samples { halt }

test "a train stops at the mark for its length and heading" {
  expect halt.mark_for(:east, 2)?.at == 7000
  expect halt.mark_for(:east, 3)?.at == 9500
  expect halt.mark_for(:west, 1)?.at == 1000
  expect halt.mark_for(:west, 7) is none
}

test "a zone starts at its boundary" {
  zones = [-1, 0, 2499, 2500, 9999, 12_000].map(at => "{zone_letter(halt.zone_at(at))}")
  expect zones.join("") == "AAABDD"
}

test "there's no spot within a metre of either end" {
  expect [-100, 0, 99, 9901, 10_000, 10_100].all(at => halt.spot(at) is none)
  expect [100, 9900].all(at => halt.spot(at) is not none)
}

test "the zones are lettered through the alphabet" {
  for zone in 0..max_zones { expect zone_letter(zone) == "{Char(u8('A' + zone))}" }
}
