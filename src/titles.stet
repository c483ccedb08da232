// An audiobook's record, and the JSON Lines in which records come and go.
import bytes { Bytes }
import io
import json { Json }

pub type Id = Text where not it.is_empty(), "can't be empty"
pub type Minutes = Int where it >= 0, "can't be negative"
pub type Status = available | hidden | withdrawn

pub data Title {
  id: Id,
  name: Text,
  genre: Text,
  author: Text,
  series: Text = "",
  narrator: Text = "",
  language: Text = "",
  minutes: Minutes,
  status: Status,  // It has no default, so that leaving it out can't bring back a hidden title.
}

pub Title is Json { omits_defaults = true }
pub Title is Bytes { is_saved = true }

pub data BadLine { number: Int, reason: json.Error }

pub BadLine is Shown {
  fn text(self) -> LogLine { "line {@number}: {@reason}" }
}

pub fn read_lines(take input: io.Reader) -> List<Title> {
  var titles = List<Title>(), number = 0
  input.each_line(line => {
    number += 1
    if line.trim().is_empty() { return }

    titles.push(json.decode_strict<Title>(line) catch reason { fail BadLine { number, reason } })
  })

  titles
}
