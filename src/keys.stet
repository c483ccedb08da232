// Compound keys: texts joined so that comparing the bytes compares the texts one after another.
//
// Each text is a part, which has 1 added to each byte and ends with a 0. UTF-8 has no byte above
// 0xF4, so nothing needs escaping, and no part has the byte 0xFF.

pub fn part(text: Str) -> List<u8> {
  var encoded = text.bytes.map(byte => byte + 1)
  encoded.push(0)
  encoded
}

pub fn text_of(encoded: [u8]) -> Text {
  require encoded.last() == 0

  encoded[..encoded.size - 1].map(byte => byte - 1).into_text() else panic("a part holds a text")
}

// Returns where the part that begins at `start` ends.
pub fn part_end(key: [u8], start: Int) -> Int {
  start + 1 + (key[start..].find(0) else panic("a part ends with a 0"))
}

pub fn texts_of(key: [u8]) -> List<Text> {
  var texts = List<Text>(), start = 0
  while start < key.size {
    end = part_end(key, start)
    texts.push(text_of(key[start..end]))
    start = end
  }

  texts
}

// Returns a bound that's above every key that begins with these parts, and below all later keys.
pub fn past(prefix: [u8]) -> List<u8> { prefix + [0xFF] }

test "a key reads back as its texts" (texts: List<Text>) {
  expect texts_of(texts.flat_map(text => part(text))) == texts
}

test "keys sort as their texts do, and `past` jumps over just one prefix" {
  awkward = ["", "\u{0}", "a", "a\u{0}", "a ", "ab", "é", "\u{10FFFF}"]
  for a in awkward {
    for b in awkward {
      for rest in awkward {
        expect (part(a) + part(rest) < part(b) + part("a")) == ((a, rest) < (b, "a"))
        expect (part(a) + part(rest) < past(part(b))) == (a <= b)
      }
    }
  }
}
