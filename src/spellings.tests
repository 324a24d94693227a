import random { Rng }
import ./fixtures
import ./parser

// Returns the message, or none if the two can be counted side by side.
fn clash_of(first: Str, second: Str) -> Text? {
  var seen = Spellings(parser.parse("levels town x = 1").schema, Quotes())
  for at, name in [first, second] {
    seen.add_row([values.text(unicode.nfc(name))], :line(Frozen.of("a.csv"), at + 2)) catch e {
      return e.describe()
    }
  }

  none
}

test "every invisible character makes a clash, wherever it stands, and is shown by its code" {
  for c in fixtures.invisibles() {
    for name in ["{c}Poá", "Poa{c}\u{301}", "Poá {c}"] {
      expect clash_of("Poá", name)?.contains("<U+{Int(c).hex(4).upper_ascii()}>") == true
    }
  }
}

test "every unusual space between two words makes a clash, and is shown by its code" {
  for c in fixtures.spaces().filter(c => c != ' ') {
    // U+2000 and U+2001 are just other encodings of two later spaces.
    code = Int(unicode.nfc("{c}").char_list()[0])
    expect clash_of("Ana Luz", "Ana{c}Luz")?.contains("<U+{code.hex(4).upper_ascii()}>") == true
  }
}

// Writes the words in any case, with any spaces between them and invisible characters anywhere.
fn disguised(words: Str, edit rng: Rng) -> Text {
  (spaces, invisibles) = (fixtures.spaces(), fixtures.invisibles()[..80])
  var text = ""
  for c in words.chars {
    for _ in 0..if c == ' ' { rng.between(1, 3) } else { 1 } {
      text.push_char(if c == ' ' { spaces[rng.below(spaces.size)] } else { c })
      if rng.chance(0.2) { text.push_char(invisibles[rng.below(invisibles.size)]) }
    }
  }

  if rng.chance(0.3) { unicode.upper(text) } else { text }
}

test "two spellings clash just if they have the same words" (seed: u32) {
  var rng = random.new(seed)
  words = each("Ana da Luz", "Anada Luz", "AnadaLuz", "Ana d aLuz")
  (one, other) = (disguised("Ana da Luz", edit rng), disguised(words, edit rng))
  expect (clash_of(one, other) is not none) == (words == "Ana da Luz" and one != other)
}

test "every letter clashes with its other cases" {
  for pair in unicode.case_pairs().chunks(2) {
    names = pair.map(code => unicode.nfc("a{Char.of(u32(code)) else panic("it's a character")}"))
    expect (clash_of(names[0], names[1]) is none) == (names[0] == names[1])
  }
}

test "names that differ in anything else don't clash" {
  expect clash_of("São João", each("Sao João", "SãoJoão", "São-João")) is none
  expect clash_of("1ª Zona", "1a Zona") is none
}

test "a column's names don't clash with another's" {
  var seen =
    Spellings(parser.parse("levels state, town labels party, candidate x = 1").schema, Quotes())
  names: List<Text> = ["Rio", "RIO", "rio", "riO"]
  seen.add_row(names.map(name => values.text(name)), :line(Frozen.of("a.csv"), 2))
}

expect clash_of("a\u{1b}\n", "A\u{1b}\n")?.contains("\"A<U+001B><U+000A>\"") == true
