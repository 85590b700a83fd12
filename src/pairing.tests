import ./helpers { log_of }

// The pairs between K1ABC's entries and W2XYZ's, as their positions in the two logs.
fn pairs(k1abc: [Str], w2xyz: [Str], tolerance: Tolerance = 5) -> List<(Int, Int)> {
  entries = (log_of("K1ABC", k1abc).entries + log_of("W2XYZ", w2xyz).entries).sorted()
  pair_up(entries, tolerance).map(pair => (entries[pair.a].line - 2, entries[pair.b].line - 2))
}

test "the tolerance includes its ends" {
  ours = ["12:00, 20m, W2XYZ, 1, 7"]
  expect pairs(ours, ["{each("11:55", "12:05")}, 20m, K1ABC, 7, 1"]) == [(0, 0)]
  expect pairs(ours, ["{each("11:54", "12:06")}, 20m, K1ABC, 7, 1"]).is_empty()
  expect pairs(ours, ["12:00, 20m, K1ABC, 7, 1"], 0) == [(0, 0)]
}

test "entries on different bands aren't paired" {
  expect pairs(["12:00, 20m, W2XYZ, 1, 7"], ["12:00, 40m, K1ABC, 7, 1"]).is_empty()
}

test "a station can't confirm itself" {
  expect pairs(["12:00, 20m, K1ABC, 1, 2", "12:00, 20m, K1ABC, 2, 1"], []).is_empty()
}

test "the closest pair is passed over if that confirms more" {
  expect pairs(
    ["12:00, 20m, W2XYZ, MA, NY", "12:05, 20m, W2XYZ, MA, NY"],
    ["12:04, 20m, K1ABC, NY, MA", "12:09, 20m, K1ABC, NY, MA"],
  ) == [(0, 0), (1, 1)]
}

test "exchanges count for more than times" {
  expect pairs(
    ["12:00, 20m, W2XYZ, 1, 7", "12:04, 20m, W2XYZ, 2, 8"],
    ["12:00, 20m, K1ABC, 8, 2", "12:04, 20m, K1ABC, 7, 1"],
  ) == [(0, 1), (1, 0)]
}

test "a tie goes to the closer time" {
  expect pairs(
    ["12:00, 20m, W2XYZ, MA, NY", "12:03, 20m, W2XYZ, MA, NY"],
    ["12:04, 20m, K1ABC, NY, MA"],
  ) == [(1, 0)]
}

test "a tie goes to the right call, even if a similar one is closer in time" {
  expect pairs(["12:00, 20m, W2XYZ, 1, 7"], ["12:00, 20m, K1ABD, 7, 1", "12:05, 20m, K1ABC, 7, 2"])
    == [(0, 1)]
}

// Crossing them would also earn two credits, but both would be K1ABC's.
test "a flawless pair isn't split into two with mistakes" {
  expect pairs(
    ["12:00, 20m, W2XYZ, 2, NY", "12:05, 20m, W2XYZ, 1, NY"],
    ["12:00, 20m, K1ABC, NY, 1", "12:10, 20m, K1ABC, NY, 9"],
  ) == [(1, 0)]
}
