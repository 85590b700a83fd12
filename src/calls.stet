// Which call signs are easily mistaken for each other.
part proofs/calls

const max_slips = 2

// README.md's rule. One call may have up to two characters wrong, missing or added, or other parts
// such as DL/ or /QRP.
pub spec fn are_similar(a: [u8], b: [u8]) -> Bool {
  opaque
  edit_distance(utf8_chars(a), utf8_chars(b)) <= 2
    or keeps_main_parts(a, b)
    or keeps_main_parts(b, a)
}

// The fewest characters that have to be changed, dropped or added to turn a into b.
spec fn edit_distance<T: Exact>(a: [T], b: [T]) -> Int {
  claim result >= 0
  decreases a.size + b.size

  if a.size == 0 or b.size == 0 { return a.size + b.size }
  changing = edit_distance(a[1..], b[1..]) + Int(a[0] != b[0])
  min(changing, 1 + min(edit_distance(a[1..], b), edit_distance(a, b[1..])))
}

spec fn keeps_main_parts(call: [u8], copied: [u8]) -> Bool {
  every part in call.parts('/') {
    if is_main_part(part, call) { is_main_part(part, copied) }
  }
}

spec fn is_main_part(part: [u8], call: [u8]) -> Bool {
  parts = call.parts('/')
  parts.has(part)
    and if any other in parts { looks_like_call(other) } {
      looks_like_call(part)
    } else {
      every other in parts { other.size <= part.size }
    }
}

spec fn looks_like_call(part: [u8]) -> Bool {
  part.size >= 3 and part[part.size - 1].is_letter() and any byte in part { '0' <= byte <= '9' }
}

pub fn are_alike(a: Str, b: Str) -> Bool {
  claim result == are_similar(a, b)

  is_mistyped(a, b) or differ_by_parts(a, b)
}

// A character such as the Ø that's written for a zero is one slip, however many bytes it takes.
fn is_mistyped(a: Str, b: Str) -> Bool {
  claim result == (edit_distance(utf8_chars(a), utf8_chars(b)) <= 2)

  if a.bytes.is_ascii() and b.bytes.is_ascii() {
    proof ascii_is_its_chars(a)
    proof ascii_is_its_chars(b)  // So bytes match just where characters do.
    proof same_matches_same_distance(a.bytes, b.bytes, utf8_chars(a), utf8_chars(b))
    is_within_slips(a.bytes, b.bytes, max_slips)  // This saves making two lists.
  } else {
    (of_a, of_b) = (a.char_list(), b.char_list())
    proof same_matches_same_distance(of_a, of_b, utf8_chars(a), utf8_chars(b))
    is_within_slips(of_a, of_b, max_slips)
  }
}

fn is_within_slips<T: Equal>(a: [T], b: [T], slips: Size) -> Bool {
  claim result == (edit_distance(a, b) <= slips)

  var same = 0
  while same < min(a.size, b.size) and a[same] == b[same] {
    // Skipping what both begin with changes nothing.
    invariant edit_distance(a[same..], b[same..]) == edit_distance(a, b)

    proof same_start_is_free(a[same..], b[same..])
    same += 1
  }

  if same == min(a.size, b.size) { return (a.size - b.size).abs() <= slips }

  next = same + 1
  slips > 0
    and (is_within_slips(a[next..], b[next..], slips - 1)
      or is_within_slips(a[next..], b[same..], slips - 1)
      or is_within_slips(a[same..], b[next..], slips - 1))
}

// Sharing one main part isn't enough, or VP2E/K1AB would be like every other visitor to VP2E.
fn differ_by_parts(a: Str, b: Str) -> Bool {
  claim result == (keeps_main_parts(a, b) or keeps_main_parts(b, a))

  if not a.has('/') and not b.has('/') { return a == b }
  of_a = main_parts(a)
  of_b = main_parts(b)
  of_a.all(part => of_b.has(part)) or of_b.all(part => of_a.has(part))
}

// The parts between slashes that may be the station's own call. Length alone can't tell, since K1A
// is shorter than a prefix such as VP2E. It only decides for an unusual call such as TM100.
fn main_parts(call: Str) -> List<Str> {
  claim every part in result { is_main_part(part, call) }
  claim every part in call.parts('/') {
    if is_main_part(part, call) { result.has(part) }
  }

  parts = call.split('/').list()
  usual = parts.filter(part => has_usual_shape(part))
  if not usual.is_empty() { return usual }

  longest = parts.map(part => part.size).max()
  parts.filter(part => part.size == longest)
}

fn has_usual_shape(part: Str) -> Bool {
  claim result == looks_like_call(part)

  part.size >= "K1A".size
    and part[part.size - 1].is_letter()
    and part.bytes.any(byte => byte.is_digit())
}
