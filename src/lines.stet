// What the two input formats share: lines of words, with comments.

pub data Mistake { line: Int, message: Text }

// Calls `handle` with the number and the words of each line that has any. A word that begins with
// # starts a comment.
pub fn each_line<E>(text: Str, handle: fn(Int, [Str]) fails E) {
  for index, line in text.trim_prefix("\u{feff}").lines() {
    words = line.words().list()
    count = words.find_where(word => word.starts_with("#")) else words.size
    if count > 0 { handle(index + 1, words[..count]) }
  }
}

test "blank lines, comments and a byte-order mark are skipped" {
  var seen = List<Text>()
  each_line("\u{feff}a  b\r\n\n# c\n\td#1 # e", (line, words) => {
    seen.push("{line}:{words.join(",")}")
  })

  expect seen == ["1:a,b", "4:d#1"]
}
