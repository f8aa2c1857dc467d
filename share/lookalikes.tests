import unicode
import ./movement { Name }

fn every_char() -> List<Char> { List.filled_by(0x110000, i => i).filter_map(i => Char.of(i)) }

// A plain name, and one that a reader takes for it. There's a pair for each space, dash and hidden
// character in Unicode, and for the apostrophes and quotes that keyboards and word processors make.
pub fn alike_names() -> List<(Name, Name)> {
  var pairs = List<(Name, Name)>()
  for c in every_char() {
    category = unicode.category(c).label
    if category.starts_with("Z") or category == "Cc" or unicode.is_default_ignorable(c) {
      pairs.push(("C21", "C{c}21"))
    }

    if category == "Pd" or c is '\u{2212}' | '\u{2043}' { pairs.push(("C-21", "C{c}21")) }
  }

  for c in "‘’‚‛‹›`´′ʹʻʼʽ＇".chars { pairs.push(("Baird's", "Baird{c}s")) }
  for c in "“”„\u{201f}«»\u{2033}\u{02ba}\u{ff02}".chars {
    pairs.push((`The "Old" Store`, "The {c}Old{c} Store"))
  }

  pairs
}

test "no other character is ignored, or taken for another" {
  rare = Set.of(alike_names().flat_map(((_, name)) => name.chars.list().filter(c => c > '~')))
  for c in every_char() {
    if c <= ' ' or c is '`' | '\u{7f}' or rare.has(c) { continue }
    expect not is_hidden(c) and plain_shape(c) == c
  }
}
