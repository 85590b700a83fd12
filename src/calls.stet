// Which call signs are easily mistaken for each other.

const max_slips = 2

// One may have up to two characters wrong, missing or added, or lack a part such as DL/ or /QRP.
pub fn are_alike(a: Str, b: Str) -> Bool {
  is_within_slips(a, b, max_slips) or is_main_part(a, b) or is_main_part(b, a)
}

fn is_within_slips(a: [u8], b: [u8], slips: Size) -> Bool {
  var same = 0
  while same < min(a.size, b.size) and a[same] == b[same] { same += 1 }
  if same == min(a.size, b.size) { return (a.size - b.size).abs() <= slips }

  next = same + 1
  slips > 0
    and (is_within_slips(a[next..], b[next..], slips - 1)
      or is_within_slips(a[next..], b[same..], slips - 1)
      or is_within_slips(a[same..], b[next..], slips - 1))
}

fn is_main_part(part: Str, call: Str) -> Bool {
  call.split('/').has(part) and call.split('/').all(other => other.size <= part.size)
}

test are_alike {
  "K1ABC", "K1ABD"        => true
  "K1ABC", "K1BAC"        => true
  "K1ABC", "KK1AB"        => true
  "K1ABC", "K1A"          => true
  "K1ABC", "DL/K1ABC/QRP" => true
  "K1ABC/QRP", "K1ABC"    => true
  "K1ABC", "W2ABD"        => false
  "K1ABC", "K1"           => false
  "K1ABC", ""             => false
  "DL", "DL/K1ABC"        => false
}
