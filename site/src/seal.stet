// A code in a link ends in a checksum, since one that was cut short could pass for another. That
// catches damage, and not forgery.
import crc

pub fn checksum(body: Str) -> Text { crc.crc32(0, body).hex(8) }

pub fn sealed(parts: [Text]) -> Text {
  body = parts.join(".")
  "{body}.{checksum(body)}"
}

// The parts, which are split at every dot, or none if the code is damaged.
pub fn unsealed(code: Str) -> List<Str>? {
  (body, sum) = code.cut_last('.')
  if checksum(body) != try sum { return none }
  body.split('.').list()
}

expect sealed(["a", "b"]) == "a.b.1eef715d"
expect unsealed(sealed(["a", "", "b.c"])) == ["a", "", "b", "c"]
expect unsealed("a.c.1eef715d") is none and unsealed("") is none
