// Compound keys: texts joined so that comparing the bytes compares the texts one after another.
//
// Each text is a part, which has 1 added to each byte and ends with a 0. UTF-8 has no byte above
// 0xF4, so nothing needs escaping, and no part has the byte 0xFF.
part proofs/keys

pub fn part(text: Str) -> List<u8> {
  claim result == part_for(text)

  var encoded = text.bytes.map(byte => byte + 1)
  encoded.push(0)
  encoded
}

pub fn text_of(encoded: [u8]) -> Text {
  require encoded.last() == 0
  claim part_for(result) == encoded

  encoded[..encoded.size - 1].map(byte => byte - 1).into_text() else panic("a part holds a text")
}

// Returns where the part that begins at `start` ends.
pub fn part_end(key: [u8], start: Int) -> Int {
  claim ends_part(key, start, result)

  start + 1 + (key[start..].find(0) else panic("a part ends with a 0"))
}

pub fn texts_of(key: [u8]) -> List<Text> {
  claim joined(result) == key

  var texts = List<Text>(), start = 0
  while start < key.size {
    end = part_end(key, start)
    texts.push(text_of(key[start..end]))
    start = end
  }

  texts
}

// Returns a bound that's above every key that begins with these parts, and below all later keys.
pub fn past(prefix: [u8]) -> List<u8> { prefix + [0xFF] }

pub spec fn part_for(text: Str) -> [u8] {
  opaque

  claim result.size == text.size + 1 and result[text.size] == 0
  claim every i in 0..text.size { result[i] == text.bytes[i] + 1 and result[i] < 0xFF }

  proof has_low_bytes(text.bytes)

  text.bytes.map(byte => byte +% 1) + [0]
}

pub spec fn joined(texts: [Text]) -> [u8] { texts.flat_map(text => part_for(text)) }

pub spec fn ends_part(key: [u8], start: Int, end: Int) -> Bool {
  0 <= start < end <= key.size and key[end - 1] == 0 and every i in start..end - 1 { key[i] != 0 }
}

test "a key reads back as its texts" (texts: List<Text>) {
  expect texts_of(texts.flat_map(text => part(text))) == texts
}

test "keys sort as their texts do, and `past` jumps over just one prefix" {
  awkward = ["", "\u{0}", "a", "a\u{0}", "a ", "ab", "é", "\u{10FFFF}"]
  for a in awkward {
    for b in awkward {
      for rest in awkward {
        expect (part(a) + part(rest) < part(b) + part("a")) == ((a, rest) < (b, "a"))
        expect (part(a) + part(rest) < past(part(b))) == (a <= b)
      }
    }
  }
}
