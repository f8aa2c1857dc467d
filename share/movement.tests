import ./lookalikes

pub fn filling() -> Movement {
  Movement { day: 2, party: "Baird's Store", lot: "C-101", litres: 1250, strength: 60 }
}

test "pure alcohol is rounded to the nearest hundredth, and halves go up" {
  expect filling().alcohol() == 750
  expect Movement { ..filling(), litres: 1, strength: 63.5 }.alcohol() == 0.64
  expect Movement { ..filling(), litres: 1, strength: 63.4 }.alcohol() == 0.63
}

test "capitals, spaces and the shape of an apostrophe make no difference" {
  expect filling()
    .same_for_planting(Movement { ..filling(), party: " baird’s  STORE", lot: "c - 101" })
}

test "each part that differs is listed" {
  other = Movement { ..filling(), lot: "C-110", strength: 60.1 }
  expect filling().differences_for_planting(other) == [:lot, :strength]
  expect not filling().same_for_planting(other)
}

test "a pasted name agrees with the same name as it's typed" {
  pasted = Movement { ..filling(), party: "Baird's\u{a0}Store\u{200b}", lot: "C–101" }
  expect filling().same_for_planting(pasted)
}

test "names and cask marks that really differ are kept apart" {
  names: List<Name> = [
    "C-101",
    "C-110",
    "C-1O1",
    "C-l01",
    "C-I01",
    "C-0101",
    "C-1010",
    "C-1001",
    "C-10",
    "C-101A",
    "G-101",
    "C101",
    "C--101",
    "C1-01",
    "C/101",
    "C.101",
    "C_101",
    "C-10.1",
    "C-10,1",
    "101-C",
    "Baird's Store",
    "Bairds Store",
    "Bairds' Store",
    "Braid's Store",
    "Baird's Stores",
    "Store Baird's",
    "Baird & Son",
    "Baird and Son",
    "Baird Son",
    "McLeod",
    "MacLeod",
    "Mor",
    "Mòr",
    "Mór",
    "余市",
    "山崎",
    "{"Long ".repeat(9)}No. 1",
    "{"Long ".repeat(9)}No. 2",
  ]

  for a in names {
    for b in names {
      if a == b { continue }
      (slip, written) =
        (Movement { ..filling(), party: a, lot: a }, Movement { ..filling(), party: b, lot: b })
      expect slip.differences_for_planting(written) == [:party, :lot]
      expect lookalikes.differences_to_a_reader(slip, written) == [:party, :lot]
    }
  }
}

type Printable = u8 where '!' <= it <= '~'

test "plain letters, digits and punctuation lose nothing but their capitals" (
  typed: List<Printable>,
) {
  name = typed.map(c => u8(c)).utf8_lossy()
  expect planting_key(name) == name.lower_ascii()
}

test planting_key {
  " C\t1 0\u{a0}1 "        => "c101"
  "Glen\u{ad}more\u{200b}" => "glenmore"
  "‘A’–B—C"                => "'a'-b-c"
  "MÒR"                    => "mòr"
  "Mo\u{300}r"             => "mòr"
}
