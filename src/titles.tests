import system { FakeDisk }

with Fs, Disk, FileInfo, FileControl = FakeDisk.new()

const sound_line = `{"id":"a","name":"A","genre":"g","author":"x","minutes":5,"status":"hidden"}`

test "whatever is wrong with a line, the message names that line and no other" {
  at = each(0..sound_line.size)
  spoiled =
    concat([sound_line.bytes[..at], each("", "x", "\"", "\r", "-"), sound_line.bytes[at + 1..]])
  io.save("batch", concat([sound_line, "\n\n", spoiled, "\n", sound_line]))
  _ = read_lines<Title>(io.reader("batch")) catch BadLine(bad_line) {
    message = "{bad_line}"
    expect message.starts_with("line 3: ") and message.count("line ") == 1
  }
}
