// An audiobook's record, and the JSON Lines in which records come and go.
import bytes { Bytes }
import io
import json { Json }
import system

pub const max_score = 1_000_000_000

pub type Id = Text where not it.is_empty(), "can't be empty"
pub type Minutes = Int where it >= 0, "can't be negative"
pub type Score = Int where 0 <= it <= max_score
pub type Status = available | hidden | withdrawn

pub data Title {
  id: Id,
  name: Text,
  genre: Text,
  author: Text,
  series: Text = "",
  narrator: Text = "",
  language: Text = "",
  minutes: Minutes,
  status: Status,  // It has no default, so that leaving it out can't bring back a hidden title.
  score: Score = 0,
}

pub Title is Json { omits_defaults = true }
pub Title is Bytes { is_saved = true }

// A line of a batch of scores.
pub data NewScore { id: Id, score: Score }

pub NewScore is Json

// The fields that titles can be indexed, filtered and varied by.
pub type Field = genre | author | series | narrator | language

pub fn Title.value_of(self, field: Field) -> Str {
  match field {
    :genre => @genre
    :author => @author
    :series => @series
    :narrator => @narrator
    :language => @language
  }
}

// A hierarchy of fields from the top down, written as in "genre,author,series".
pub data Order { fields: List<Field> } where fields.size <= Field.all.size

pub Order is Shown, FromText {
  misfit = "must list different fields out of genre,author,series,narrator,language"

  fn text(self) -> Text { @fields.map(field => field.name).join(",") }

  fn read(text: Str) -> Order? {
    var fields = List<Field>()
    for name in text.split(',') {
      field = try Field.from_name(name.trim())
      if fields.has(field) { return none }
      fields.push(field)
    }

    Order { fields }
  }
}

pub const usual_order = Order { fields: [:genre, :author, :series] }

pub data BadLine { number: Int, reason: json.Error }

pub BadLine is Shown {
  fn text(self) -> LogLine {
    // Each line is decoded by itself, so where the reason names a line, it's always the first.
    reason = "{@reason}"
    "line {@number}: {system.unquoted_line(reason.trim_prefix("line 1: "))}"
  }
}

pub fn read_lines<T: Json + Owned>(take input: io.Reader) -> List<T> {
  var batch = List<T>(), number = 0
  input.each_line(line => {
    number += 1
    if line.trim().is_empty() { return }

    batch.push(json.decode_strict<T>(line) catch reason { fail BadLine { number, reason } })
  })

  batch
}

pub spec fn has_unique_ids(titles: [Title]) -> Bool {
  every a in titles {
    every b in titles { a.id != b.id or a == b }
  }
}

test "an order lists known fields, each at most once" {
  expect Order.read("series, genre") == Order { fields: [:series, :genre] }
  expect Order.read(each("", "genre,", "genre,genre", "title")) is none
}
