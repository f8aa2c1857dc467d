// Compares movements as a person reads them, whatever the shape of a space, dash, apostrophe or
// quote. This decides what's caught, and whether an error can be seen. Nothing that's saved rests
// on it, so it can be taught more shapes, where movement.stet's comparison for planting can't.
import unicode
import ./movement { Movement, Part }

// The parts in which a reader could tell the two apart.
pub fn differences_to_a_reader(a: Movement, b: Movement) -> List<Part> {
  Part.all.filter(part => differs_to_a_reader(a, b, part))
}

pub fn same_to_a_reader(a: Movement, b: Movement) -> Bool {
  claim result
    == (a.day == b.day
      and a.direction == b.direction
      and reader_key(a.party) == reader_key(b.party)
      and reader_key(a.lot) == reader_key(b.lot)
      and a.litres == b.litres
      and a.strength == b.strength)

  not Part.all.any(part => differs_to_a_reader(a, b, part))
}

fn differs_to_a_reader(a: Movement, b: Movement, part: Part) -> Bool {
  match part {
    :party => reader_key(a.party) != reader_key(b.party)
    :lot => reader_key(a.lot) != reader_key(b.lot)
    else => a.differs_for_planting(b, part)  // The two comparisons differ only for names.
  }
}

pub fn reader_key(name: Str) -> List<Char> {
  // It drops, changes and reorders nothing else, so names that really differ are kept apart.
  claim result.filter(is_significant) == letters(name)

  var seen = List<Char>()
  for c in unicode.name_key(name).chars.list() {
    if not is_hidden(c) { seen.push(plain_shape(c)) }
  }

  seen
}

// A name without its capitals, spaces, hidden characters, dashes, apostrophes and quotes.
pub spec fn letters(name: Str) -> [Char] {
  unicode.name_key(name).chars.list().filter(is_significant)
}

spec fn is_significant(c: Char) -> Bool {
  not is_hidden(c) and plain_shape(c) is not '-' | '\'' | '"'
}

fn is_hidden(c: Char) -> Bool {
  c.is_space() or unicode.category(c) is :control or unicode.is_default_ignorable(c)
}

fn plain_shape(c: Char) -> Char {
  match c {
    '\u{2018}'..='\u{201b}' | '‹' | '›' | '`' | '´' | '\u{2032}' | '\u{ff07}' => '\''
    '\u{2b9}' | '\u{2bb}'..='\u{2bd}' => '\''
    '\u{201c}'..='\u{201f}' | '«' | '»' | '\u{2033}' | '\u{2ba}' | '\u{ff02}' => '"'
    '\u{2043}' | '\u{2212}' => '-'
    else => if unicode.category(c) is :dash_punctuation { '-' } else { c }
  }
}

// A mark of direction shows a name's characters in another order than the one that's compared.
pub fn may_be_reordered(name: Str) -> Bool {
  name.chars.any(c => c is '\u{200f}' | '\u{61c}' | '\u{202b}' | '\u{202e}' | '\u{2067}')
}
