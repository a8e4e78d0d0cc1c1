// A checksum for what's stored, since a changed digit could still make a likely pose or a better
// time.
import crc

pub fn sealed(body: Str) -> Text { "{crc.crc32(0, body)} {body}" }

// It's none if the text is damaged.
pub fn unsealed(text: Str) -> Str? {
  body = try text.cut(' ').1
  if text == sealed(body) { body } else { none }
}
