// The marks that word processors and spreadsheets put in place of those that people type.
import unicode

const dashes = ranges_of("Dash")
const quotes = ranges_of("Quotation_Mark")

pub fn is_dash(character: Char) -> Bool { is_among(character, dashes) }

// Single or double. Unicode doesn't count the accents, the primes or the letter that pass for one.
pub fn is_quote(character: Char) -> Bool {
  is_among(character, quotes) or character is '`' | '´' | '′' | '\u{2033}' | 'ʼ'
}

// The first and last code point of each run of characters that have the Unicode property.
fn ranges_of(property: Str) -> List<Int> {
  unicode.property_ranges(property) else panic("Unicode has that property")
}

fn is_among(character: Char, ranges: [Int]) -> Bool {
  ranges.chunks(2).any(range => range[0] <= Int(character) <= range[1])
}
