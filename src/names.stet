// The texts that people choose.
import unicode

const code_characters = ascii_set_where(c => c is 'a'..='z' | 'A'..='Z' | '0'..='9' | '-' | '_')

// Identifies a customer, a room, a product or a pallet, and can be part of a path.
pub type Code = Text
  where 1 <= it.size <= 64 and it.bytes.all(c => code_characters.has(c)),
    "must be 1 to 64 letters, digits, hyphens or underscores"

pub type Name = Text where not it.is_blank() and it.size <= 200, "must have 1 to 200 bytes"
pub type Note = Text where not it.is_blank() and it.size <= 1_000, "must have 1 to 1,000 bytes"

// What people, spreadsheets and barcode scanners add to a lot code without seeing it.
fn is_padding(c: Char) -> Bool {
  c.is_space() or c is '\u{0}'..='\u{1f}' | '\u{7f}' | '\u{200b}' | '\u{feff}'
}

// Lot codes are typed by hand, so two of them match if they have the same key.
pub fn code_key(lot_code: Str) -> Text { unicode.trim_where(lot_code, is_padding).lower_ascii() }

// A new lot code. One that was saved earlier may have an empty key.
pub type LotCode = Name
  where not code_key(it).is_empty(), "must have more than spaces and invisible characters"

test code_key {
  "  L77-b "    => "l77-b"
  "L 77"        => "l 77"
  "É77"         => "É77"
  "\t L77 \r\n" => "l77"
  "\r\nL77\t"   => "l77"
  "L7\t7"       => "l7\t7"
}
