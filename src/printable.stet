// Makes a title's text safe to send to a terminal.

// These are invisible, and are common in Arabic and Hebrew text.
const left_to_right_mark = '\u{200E}'
const right_to_left_mark = '\u{200F}'
const arabic_letter_mark = '\u{61C}'
const direction_marks = [left_to_right_mark, right_to_left_mark, arabic_letter_mark]

const replacement = '\u{FFFD}'

// What becomes of direction marks.
pub type Marks =
  | kept      // For an id that a script will pass back to another command.
  | replaced  // For an id or a branch, which a person mustn't take for one without the mark.
  | left_out  // For a name that's only there to be read.

// Every other character that's unsafe to print is replaced.
pub fn printable(text: Str, marks: Marks) -> Text {
  if text.bytes.all(byte => byte is ' '..='~') { return text }  // Most text needs no decoding.

  var out = ""
  for char in text.chars {
    if not char.is_unsafe_to_print() {
      out.push_char(char)
    } else if direction_marks.has(char) {
      match marks {
        :kept => out.push_char(char)
        :replaced => out.push_char(replacement)
        :left_out => {}
      }
    } else {
      out.push_char(replacement)
    }
  }

  out
}
