import ./slow_model { homes, prefixes, suffixes }

test are_alike {
  "K1ABC", "K1ABD"         => true
  "K1ABC", "K1BAC"         => true
  "K1ABC", "KK1AB"         => true
  "K1ABC", "K1A"           => true
  "K0ABC", "KØABD"         => true
  "K1ABC", "DL/K1ABC/QRP"  => true
  "K1ABC/QRP", "K1ABC"     => true
  "K1ABC", "W2ABD"         => false
  "K1ABC", "K1"            => false
  "K1ABC", ""              => false
  "DL", "DL/K1ABC"         => false
  "QRP", "K1A/QRP"         => false
  "K1ABC/M", "K1ABC/QRP"   => true
  "DL/K1ABC/P", "K1ABC/P"  => true
  "VP2E/K1A", "K1A"        => true
  "VP2E/K1AB", "VP2E/W2XY" => false
}

test "short calls are alike just when the model says so" {
  var calls: List<Text> = [""]
  for _ in 0..4 {
    calls = [""] + calls.flat_map(call => ["{call}K", "{call}1", "{call}Ø"])
  }

  for a in calls {
    for b in calls { expect are_alike(a, b) == slow_model.are_similar(a, b) }
  }
}

test "calls with parts are alike just when the model says so" {
  calls = homes.flat_map(
    home => prefixes.flat_map(prefix => suffixes.map(suffix => "{prefix}{home}{suffix}"))
  )
  for a in calls {
    for b in calls { expect are_alike(a, b) == slow_model.are_similar(a, b) }
  }
}

// In VP2E/K1A, either part could be the station's own call.
test "a prefix that looks like a call may be left out" {
  home = each("K1A", "K1ABC")
  expect are_alike("VP2E/{home}", "{home}{each("", "/P", "/QRP")}")
  expect not are_alike("VP2E/{home}", "{each("", "VP2E/")}W2XYZ")
}
