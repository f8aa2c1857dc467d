// One movement of spirit, as it's written on a slip or in a ledger.
import unicode
import ./exercise { Litres }

pub type Percent = Decimal(1)

pub type Day = Int where 1 <= it <= 31, "Enter a day from 1 to 31."
pub type Bulk = Litres where 0 < it <= 1_000_000, "Enter from 0.01 to 1,000,000 litres."
pub type Strength = Percent where 0 < it <= 100, "Enter a strength from 0.1 to 100."

pub type Name = Text where not it.is_blank() and it.char_count() <= 50, "Enter up to 50 characters."

pub table Direction | label: Str | preposition: Str {
  receipt           | "In"       | "From"
  removal           | "Out"      | "To"
}

pub data Movement {
  day: Day,
  direction: Direction = :receipt,
  party: Name,  // where the spirit came from, or went to
  lot: Name,    // the mark on its cask or vat
  litres: Bulk,
  strength: Strength,
}

// Its litres of pure alcohol, to the nearest hundredth. Halves go up.
pub fn Movement.alcohol(self) -> Litres {
  claim -500 < result.units * 1000 - @litres.units * @strength.units <= 500
  claim 0 <= result <= @litres

  Litres.units((@litres.units * @strength.units + 500) / 1000)
}

// As in "From Still house".
pub fn Movement.particulars(self) -> Text { "{@direction.preposition} {@party}" }

// The parts of a movement that can be miscopied.
pub table Part | label: Str {
  day          | "Day"
  direction    | "In or out"
  party        | "From or to"
  lot          | "Cask or lot"
  litres       | "Bulk litres"
  strength     | "Strength (%)"
}

pub fn Movement.text_of(self, part: Part) -> Text {
  match part {
    :day => "{@day}"
    :direction => Text(@direction.label)
    :party => @party
    :lot => @lot
    :litres => "{@litres}"
    :strength => "{@strength}"
  }
}

// ## What's planted
// A line is planted if it differs from its slip by these functions. Saved entries and copies rest
// on them, so making them ignore more takes a migration. What's caught, and what can be seen, goes
// by lookalikes.stet, which ignores more.

pub fn Movement.differs_for_planting(self, other: Movement, part: Part) -> Bool {
  match part {
    :day => @day != other.day
    :direction => @direction != other.direction
    :party => planting_key(@party) != planting_key(other.party)
    :lot => planting_key(@lot) != planting_key(other.lot)
    :litres => @litres != other.litres
    :strength => @strength != other.strength
  }
}

pub fn Movement.differences_for_planting(self, other: Movement) -> List<Part> {
  Part.all.filter(part => @differs_for_planting(other, part))
}

pub fn Movement.same_for_planting(self, other: Movement) -> Bool {
  claim result
    == (@day == other.day
      and @direction == other.direction
      and planting_key(@party) == planting_key(other.party)
      and planting_key(@lot) == planting_key(other.lot)
      and @litres == other.litres
      and @strength == other.strength)

  not Part.all.any(part => @differs_for_planting(other, part))
}

// A name without its capitals, its spaces, or a common shape of dash or apostrophe.
pub fn planting_key(name: Str) -> Text {
  // It drops, changes and reorders nothing else, so names that really differ are kept apart.
  claim significant(result) == significant(unicode.name_key(name))

  prove significant(" ") == [] and significant("\t") == [] and significant("") == []
  prove significant("\u{a0}") == []
    and significant("\u{ad}") == []
    and significant("\u{200b}") == []
  prove significant("‘") == [] and significant("’") == [] and significant("'") == []
  prove significant("–") == [] and significant("—") == [] and significant("-") == []
  unspaced = unicode.name_key(name).replace(" ", "").replace("\t", "").replace("\u{a0}", "")
  visible = unspaced.replace("\u{ad}", "").replace("\u{200b}", "")
  visible.replace("‘", "'").replace("’", "'").replace("–", "-").replace("—", "-")
}

// Every character of a name, in order, apart from its spaces, apostrophes and dashes.
pub spec fn significant(name: Str) -> [Int] { utf8_chars(name).filter(is_significant) }

spec fn is_significant(c: Int) -> Bool {
  c is not ' ' | '\t' | 0xa0 | 0xad | 0x200b | '\'' | 0x2018 | 0x2019 | '-' | 0x2013 | 0x2014
}

proof fn replacing_keeps_significant(name: Str, part: Str, by: Str) {
  about significant(name.replace(part, by))

  require significant(part) == significant(by)

  claim significant(name.replace(part, by)) == significant(name)

  utf8_chars_replaced(name, part, by, is_significant)
}
