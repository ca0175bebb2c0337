// How the name of a flight or a truck is printed.

part of fuel_uplift

// Returns a flight's or a truck's name as it's printed. Control characters, and the line and
// paragraph separators, are shown by their codes, as in <U+000A>, so that a name can't end its
// line.
pub fn printed_name(name: Str) -> Text {
  claim every byte in result.bytes { byte >= ' ' }

  var text = ""
  for char in name.chars {
    if Int(char) is 0..=0x1F | 0x7F..=0x9F | 0x2028 | 0x2029 {
      text.add("<U+{Int(char).hex(4).upper_ascii()}>")
    } else {
      text.push_char(char)
    }
  }

  text
}
