test "one winner is credited to the places that it has" (places: u16, later_members: u8) {
  var sheet: Sheet = [0; 8192], counter = Counter()
  sheet[Int(places) / 8] = u8(1) << (Int(places) % 8)
  for _ in 0..3 { counter.add(later_members, sheet) }

  wins = counter.finish()
  members = (Int(later_members) << sheet_blocs) + Int(places)
  expect wins.total == 3
  for place, count in wins.with_place { expect count == 3 * ((members >> place) & 1) }
}

test "a counter has room for a whole stretch of winners" {
  var counter = Counter()
  for members in 0..max_sheets { counter.add(u32(members), [0xff; 8192]) }

  wins = counter.finish()
  expect wins.total == max_sheets << sheet_blocs
  expect wins.with_place[..sheet_blocs + 7].all(count => 2 * count == wins.total)
}
