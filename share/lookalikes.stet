// Compares names as a person reads them, whatever the shape of a space, dash, apostrophe or quote.
// `spelling` knows only the commonest of those. It can't be taught more, since it decides which
// lines of a saved copy are planted, and whether a saved Entry can be read.
import unicode
import ./movement { Movement, Part }

// The parts in which a reader could tell the two apart.
pub fn visible_differences(a: Movement, b: Movement) -> List<Part> {
  Part.all.filter(part => differs_visibly(a, b, part))
}

pub fn read_alike(a: Movement, b: Movement) -> Bool {
  claim result
    == (a.day == b.day
      and a.direction == b.direction
      and reading(a.party) == reading(b.party)
      and reading(a.lot) == reading(b.lot)
      and a.litres == b.litres
      and a.strength == b.strength)

  not Part.all.any(part => differs_visibly(a, b, part))
}

fn differs_visibly(a: Movement, b: Movement, part: Part) -> Bool {
  match part {
    :party => reading(a.party) != reading(b.party)
    :lot => reading(a.lot) != reading(b.lot)
    else => a.differs_in(b, part)
  }
}

pub fn reading(name: Str) -> List<Char> {
  // It drops, changes and reorders nothing else, so names that really differ are kept apart.
  claim result.filter(is_significant) == letters(name)

  var seen = List<Char>()
  for c in unicode.name_key(name).chars.list() {
    if not is_hidden(c) { seen.push(plain_shape(c)) }
  }

  seen
}

// A name without its capitals, spaces, hidden characters, dashes, apostrophes and quotes.
pub spec fn letters(name: Str) -> [Char] {
  unicode.name_key(name).chars.list().filter(is_significant)
}

spec fn is_significant(c: Char) -> Bool {
  not is_hidden(c) and plain_shape(c) is not '-' | '\'' | '"'
}

fn is_hidden(c: Char) -> Bool {
  c.is_space() or unicode.category(c) is :control or unicode.is_default_ignorable(c)
}

fn plain_shape(c: Char) -> Char {
  match c {
    '\u{2018}'..='\u{201b}' | '‹' | '›' | '`' | '´' | '\u{2032}' | '\u{ff07}' => '\''
    '\u{2b9}' | '\u{2bb}'..='\u{2bd}' => '\''
    '\u{201c}'..='\u{201f}' | '«' | '»' | '\u{2033}' | '\u{2ba}' | '\u{ff02}' => '"'
    '\u{2043}' | '\u{2212}' => '-'
    else => if unicode.category(c) is :dash_punctuation { '-' } else { c }
  }
}

// A mark of direction shows a name's characters in another order than the one that's compared.
pub fn may_be_reordered(name: Str) -> Bool {
  name.chars.any(c => c is '\u{200f}' | '\u{61c}' | '\u{202b}' | '\u{202e}' | '\u{2067}')
}
