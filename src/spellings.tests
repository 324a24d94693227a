import ./parser

// Returns the message, or none if the two can be counted side by side.
fn clash_of(first: Str, second: Str) -> Text? {
  var seen = Spellings(parser.parse("levels town x = 1").schema, Quotes())
  for at, name in [first, second] {
    seen.add_row([values.text(unicode.nfc(name))], Frozen.of("a.csv"), at + 2) catch e {
      return e.describe()
    }
  }

  none
}

test "every invisible character makes a clash, wherever it stands, and is shown by its code" {
  ranges = unicode.property_ranges("Default_Ignorable_Code_Point") else panic("it's a property")
  for range in ranges.chunks(2) {
    for code in range[0]..=range[1] {
      c = Char.of(u32(code)) else panic("it's a character")
      for name in ["{c}Poá", "Poa{c}\u{301}", "Poá {c}"] {
        expect clash_of("Poá", name)?.contains("<U+{code.hex(4).upper_ascii()}>") == true
      }
    }
  }
}

test "every letter clashes with its other cases" {
  for pair in unicode.case_pairs().chunks(2) {
    names = pair.map(code => unicode.nfc("a{Char.of(u32(code)) else panic("it's a character")}"))
    expect (clash_of(names[0], names[1]) is none) == (names[0] == names[1])
  }
}

test "names that differ in anything else don't clash" {
  expect clash_of("São João", each("Sao João", "SãoJoão", "São  João", "São-João")) is none
  expect clash_of("1ª Zona", "1a Zona") is none
}

test "a column's names don't clash with another's" {
  var seen =
    Spellings(parser.parse("levels state, town labels party, candidate x = 1").schema, Quotes())
  names: List<Text> = ["Rio", "RIO", "rio", "riO"]
  seen.add_row(names.map(name => values.text(name)), Frozen.of("a.csv"), 2)
}

expect clash_of("a\u{1b}\n", "A\u{1b}\n")?.contains("\"A\u{fffd}\u{fffd}\"") == true
