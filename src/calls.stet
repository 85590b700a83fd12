// Which call signs are easily mistaken for each other.
part proofs/calls

const max_slips = 2

// One may have up to two characters wrong, missing or added, or lack a part such as DL/ or /QRP.
pub fn are_alike(a: Str, b: Str) -> Bool {
  is_mistyped(a, b) or is_main_part(a, b) or is_main_part(b, a)
}

// A character such as the Ø that's written for a zero is one slip, however many bytes it takes.
fn is_mistyped(a: Str, b: Str) -> Bool {
  if a.bytes.is_ascii() and b.bytes.is_ascii() {
    is_within_slips(a.bytes, b.bytes, max_slips)  // This saves making two lists.
  } else {
    is_within_slips(a.char_list(), b.char_list(), max_slips)
  }
}

// The fewest characters that have to be changed, dropped or added to turn a into b.
spec fn edit_distance<T: Exact>(a: [T], b: [T]) -> Int {
  claim result >= 0
  decreases a.size + b.size

  if a.size == 0 or b.size == 0 { return a.size + b.size }
  changing = edit_distance(a[1..], b[1..]) + Int(a[0] != b[0])
  min(changing, 1 + min(edit_distance(a[1..], b), edit_distance(a, b[1..])))
}

fn is_within_slips<T: Equal>(a: [T], b: [T], slips: Size) -> Bool {
  claim result == (edit_distance(a, b) <= slips)

  var same = 0
  while same < min(a.size, b.size) and a[same] == b[same] {
    invariant edit_distance(a[same..], b[same..]) == edit_distance(a, b)

    proof same_start_is_free(a[same..], b[same..])
    same += 1
  }

  if same == min(a.size, b.size) { return (a.size - b.size).abs() <= slips }

  next = same + 1
  slips > 0
    and (is_within_slips(a[next..], b[next..], slips - 1)
      or is_within_slips(a[next..], b[same..], slips - 1)
      or is_within_slips(a[same..], b[next..], slips - 1))
}

fn is_main_part(part: Str, call: Str) -> Bool {
  call.split('/').has(part) and call.split('/').all(other => other.size <= part.size)
}

test are_alike {
  "K1ABC", "K1ABD"        => true
  "K1ABC", "K1BAC"        => true
  "K1ABC", "KK1AB"        => true
  "K1ABC", "K1A"          => true
  "K0ABC", "KØABD"        => true
  "K1ABC", "DL/K1ABC/QRP" => true
  "K1ABC/QRP", "K1ABC"    => true
  "K1ABC", "W2ABD"        => false
  "K1ABC", "K1"           => false
  "K1ABC", ""             => false
  "DL", "DL/K1ABC"        => false
}
