// A slow model of README.md's rules, which calls none of the code's.

// The model doesn't work out which part of a call is the station's own. It knows only these.
pub const prefixes: List<Text> = ["", "DL/", "KH6/", "9A/"]
pub const homes: List<Text> = ["K1A", "W2B", "K1ABC", "K1BAC", "9A1XY", "TM100"]
pub const suffixes: List<Text> = ["", "/P", "/7", "/QRP", "/QRPP"]

pub fn are_similar(a: Str, b: Str) -> Bool { slips(a, b) <= 2 or home_of(a) == home_of(b) }

fn home_of(call: Str) -> Text {
  var home = call
  for prefix in prefixes { home = home.trim_prefix(prefix) }
  for suffix in suffixes { home = home.trim_suffix(suffix) }
  home
}

// Each row has the slips between the start of a that's been read, and each start of b.
fn slips(a: Str, b: Str) -> Int {
  var row = List.filled_by(b.char_count() + 1, size => size)
  for from in a.chars {
    var next: List<Int> = [row[0] + 1]
    for at, to in b.char_list() {
      next.push(min(row[at] + Int(from != to), min(row[at + 1], next[at]) + 1))
    }

    row = next
  }

  row[row.size - 1]
}
