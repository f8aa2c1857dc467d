// The kinds of mistake that clerks make. A wrong version's kind is worked out from how it differs
// from its slip, so the reports can't be misled by a label.
import ./movement { Bulk, Day, Movement, Name, Percent, Strength }
import ./exercise { Litres }

pub table Mistake | label: Str          | advice: Str {
  swapped_digits  | "Swapped digits"    | "Read the litres a digit at a time, and not as one number."
  slipped_decimal | "Slipped decimal"   | "Count the digits before the point."
  wrong_quantity  | "Wrong quantity"    | "Compare the litres right down to the last place."
  wrong_strength  | "Wrong strength"    | "Go by the slip, and not by the strength that's usual."
  wrong_column    | "Wrong column"      | "See whether the slip is a receipt or a removal first."
  wrong_day       | "Wrong day"         | "A line that's in order can still have the wrong date."
  wrong_lot       | "Wrong cask or lot" | "Read each mark to its last character."
  wrong_party     | "Wrong name"        | "Names that begin alike can be different firms."
  several         | "Several at once"   | "When you find one fault, check the rest of the line too."
}

// Returns none if the two agree.
pub fn classify(slip: Movement, written: Movement) -> Mistake? {
  claim (result is none) == written.same_for_planting(slip)

  // It's a slipped decimal just when only the litres differ, and by a power of ten.
  spec right = slip.litres.units
  spec wrong = written.litres.units
  claim (result == :slipped_decimal)
    == (Movement { ..written, litres: slip.litres }.same_for_planting(slip)
      and (has_noughts_added(right, wrong) or has_noughts_added(wrong, right)))

  if written == slip { return none }  // This is the usual case, and is quick to see.
  match slip.differences_for_planting(written) {
    [] => none
    [:day] => :wrong_day
    [:direction] => :wrong_column
    [:party] => :wrong_party
    [:lot] => :wrong_lot
    [:litres] => classify_quantity(slip.litres, written.litres)
    [:strength] => :wrong_strength
    else => :several
  }
}

// Whether `longer` is `figure` with one or more noughts on the end.
spec fn has_noughts_added(figure: Int, longer: Int) -> Bool {
  claim if result { figure < longer }

  longer > 0
    and longer % 10 == 0
    and (longer / 10 == figure or has_noughts_added(figure, longer / 10))
}

fn classify_quantity(right: Bulk, wrong: Bulk) -> Mistake {
  (smaller, larger) = (min(right, wrong).units, max(right, wrong).units)
  var shifted: Int = larger
  while shifted > smaller and shifted % 10 == 0 {
    invariant if smaller != larger {
      has_noughts_added(smaller, larger)
        == (shifted == smaller or has_noughts_added(smaller, shifted))
    }

    shifted /= 10
  }

  if shifted == smaller { return :slipped_decimal }
  if "{right}".bytes.sorted() == "{wrong}".bytes.sorted() {
    :swapped_digits
  } else {
    :wrong_quantity
  }
}

// Returns the slip as a clerk who made this mistake might have copied it, or none if there's no
// natural way to make it here.
pub fn suggest(slip: Movement, mistake: Mistake) -> Movement? {
  var wrong = copy slip
  match mistake {
    :swapped_digits => wrong.litres = try swap_whole_litres(slip.litres)
    :slipped_decimal => wrong.litres = try slip_the_point(slip.litres)
    :wrong_strength => wrong.strength = try Strength.of(slip.strength - 1)
    :wrong_column => wrong.direction = if slip.direction is :receipt { :removal } else { :receipt }
    :wrong_day => wrong.day = if slip.day == 1 { 2 } else { slip.day - 1 }
    :wrong_lot => wrong.lot = try Name.of(try swap_digits(slip.lot))
    :wrong_quantity | :wrong_party | :several => return none
  }

  wrong
}

fn swap_whole_litres(litres: Bulk) -> Bulk? {
  whole = try swap_digits("{litres.units / 100}")
  if whole.starts_with("0") { return none }
  Bulk.of(try Litres.read("{whole}.{(litres.units % 100).zero_pad(2)}"))
}

fn slip_the_point(litres: Bulk) -> Bulk? {
  Bulk.of(Litres.units(if litres.units % 10 == 0 { litres.units / 10 } else { litres.units * 10 }))
}

// Swaps the last two neighbouring digits that differ.
fn swap_digits(text: Str) -> Text? {
  for i in reverse 1..text.size {
    if text[i - 1].is_digit() and text[i].is_digit() and text[i - 1] != text[i] {
      var bytes = Text(text).into_bytes()
      bytes.swap(i - 1, i)
      return Text(try bytes.utf8())
    }
  }

  none
}
