// Rare spaces, dashes, apostrophes and hidden characters, which `spelling` doesn't take for the
// plain ones. In a name they'd make an error that nobody can see, or a correction that looks right
// and isn't, so they're refused. Having `spelling` ignore them could make a saved Entry unreadable.
import ./movement { Movement, spelling }

pub fn found_in(movement: Movement) -> List<Char> {
  var found = List<Char>()
  for c in (spelling(movement.party) + spelling(movement.lot)).chars {
    if c.is_space() or is_lookalike(c) { found.push(c) }
  }

  found
}

table is_lookalike(c: Char) -> Bool {
  '\u{2010}'..='\u{2015}' or '\u{2212}' or '\u{ff0d}' => true                // dashes
  '`' or '´' or '\u{2bc}' or '\u{201b}' or '\u{2032}' or '\u{ff07}' => true  // apostrophes
  '\u{200e}' or '\u{200f}' or '\u{202a}'..='\u{202e}' => true                // marks of direction
  '\u{2060}'..='\u{2069}' or '\u{feff}' => true                              // other hidden ones
  else                                  => false
}

pub const advice =
  "A name or cask mark has an unusual space, dash or apostrophe. Type it again with plain ones."
