// How joined texts can be cut and compared.
part of keys

proof fn has_low_bytes(text: [u8]) {
  require is_utf8(text)
  decreases text.size
  claim every byte in text { byte <= 0xF4 }

  if text.size > 0 { has_low_bytes(text[utf8_width(text[0])..]) }
}

pub proof fn joins_at(texts: [Text], start: Int, end: Int) {
  require 0 <= start <= end <= texts.size
  claim joined(texts[..end]) == joined(texts[..start]) + joined(texts[start..end])
  claim joined(texts) == joined(texts[..end]) + joined(texts[end..])
}

pub proof fn has_part_at(texts: [Text], at: Int) {
  require 0 <= at < texts.size
  claim joined(texts[..at + 1]) == joined(texts[..at]) + part_for(texts[at])
  claim joined(texts) == joined(texts[..at]) + part_for(texts[at]) + joined(texts[at + 1..])
  claim ends_part(joined(texts), joined(texts[..at]).size, joined(texts[..at + 1]).size)
}

pub proof fn shares_prefix(prefix: [u8], a: [u8], b: [u8]) {
  claim (prefix + a < prefix + b) == (a < b)
}

// No part begins with another, so what follows two different parts can't change their order.
pub proof fn part_decides(a: Str, b: Str, after_a: [u8], after_b: [u8]) {
  require a != b
  claim part_for(a) != part_for(b) and part_for(a) + after_a != part_for(b) + after_b
  claim (part_for(a) + after_a < part_for(b) + after_b) == (part_for(a) < part_for(b))

  // They differ within the shorter one, since only its last byte is 0.
  shorter = min(a.size, b.size) + 1
  prove part_for(a)[..shorter] != part_for(b)[..shorter]
  less_before(part_for(a), part_for(b), shorter)
  less_before(part_for(a) + after_a, part_for(b) + after_b, shorter)
}

// The same is true of equal numbers of parts.
pub proof fn parts_decide(a: [Text], b: [Text], after_a: [u8], after_b: [u8]) {
  require a.size == b.size and a != b
  decreases a.size
  claim joined(a) != joined(b) and joined(a) + after_a != joined(b) + after_b
  claim (joined(a) + after_a < joined(b) + after_b) == (joined(a) < joined(b))

  has_part_at(a, 0)
  (rest_a, rest_b) = (joined(a[1..]), joined(b[1..]))
  prove joined(a) + after_a == part_for(a[0]) + (rest_a + after_a)
  prove joined(b) + after_b == part_for(b[0]) + (rest_b + after_b)
  if a[0] == b[0] {
    parts_decide(a[1..], b[1..], after_a, after_b)
    shares_prefix(part_for(a[0]), rest_a + after_a, rest_b + after_b)
  } else {
    part_decides(a[0], b[0], rest_a, rest_b)
    part_decides(a[0], b[0], rest_a + after_a, rest_b + after_b)
  }
}

pub proof fn is_read_one_way(a: [Text], b: [Text]) {
  require joined(a) == joined(b)
  claim a == b

  shorter = min(a.size, b.size)
  joins_at(a, 0, shorter)
  joins_at(b, 0, shorter)
  if a[..shorter] != b[..shorter] {
    parts_decide(a[..shorter], b[..shorter], joined(a[shorter..]), joined(b[shorter..]))
  }
}

// The keys from a prefix up to `past` it are just those that begin with it, and any other is on the
// side that its own first parts are.
pub proof fn lies_beside(texts: [Text], prefix: [Text]) {
  require prefix.size <= texts.size
  claim (joined(texts) < joined(prefix)) == (joined(texts[..prefix.size]) < joined(prefix))
  claim (joined(texts) < joined(prefix) + [0xFF])
    == (joined(texts[..prefix.size]) <= joined(prefix))
  claim (joined(texts[..prefix.size]) == joined(prefix)) == (texts[..prefix.size] == prefix)

  joins_at(texts, 0, prefix.size)
  rest = texts[prefix.size..]
  if texts[..prefix.size] != prefix {
    parts_decide(texts[..prefix.size], prefix, joined(rest), [0xFF])
    parts_decide(texts[..prefix.size], prefix, joined(rest), [])
  }
}

// A key that lies between another and a jump from its part `at` has the same parts before that one.
pub proof fn lies_within_jump(from: [Text], at: Int, limit: [u8], texts: [Text]) {
  require 0 <= at < from.size and texts.size == from.size
  require joined(from) <= joined(texts) < joined(from[..at]) + limit
  claim part_for(from[at]) <= part_for(texts[at]) < limit

  joins_at(texts, 0, at)
  if texts[..at] != from[..at] {
    parts_decide(texts[..at], from[..at], joined(texts[at..]), joined(from[at..]))
    parts_decide(texts[..at], from[..at], joined(texts[at..]), limit)
  }

  has_part_at(from[at..], 0)
  has_part_at(texts[at..], 0)
  (from_rest, rest) = (joined(from[at..][1..]), joined(texts[at..][1..]))
  less_past(joined(texts[at..]), part_for(texts[at]), part_for(texts[at]).size)
  if texts[at] != from[at] { part_decides(texts[at], from[at], rest, from_rest) }
}
