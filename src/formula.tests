const names: List<Text> = ["arm", "gap"]

fn value_of(text: Str) -> F64 { parse(text, names).value([400.0, 30.0]) }

test "a formula adds up numbers and multiples of dimensions" {
  expect value_of("12.5") == 12.5
  expect value_of("-arm/2") == -200.0
  expect value_of(" +arm - gap + 1 ") == 371.0
  expect value_of("0.5 * arm + gap * 2") == 260.0
  expect value_of("3 * arm / 4") == 300.0
}

test "a formula knows which dimensions it mentions" {
  formula = parse("5 - gap", names)
  expect formula.mentions(1) and not formula.mentions(0)
}

test "a term that can't be read is named" {
  term =
    each("leg", "arm * gap", "arm / gap", "arm / 0", "0 / 0", "2 arm", "arm / 2 / 2", "2e9", "")
  expect parse("1 + {term}", names) fails BadTerm { text: term }
}

test "any text is read or refused" (text: Text) {
  formula = parse(text, names) catch _ { return }
  expect formula.value([400.0, 30.0]).is_finite()
}

test "a number may have an exponent with a sign" { expect value_of("5e-1 * arm - 1.5E+2") == 50.0 }

type Digits = Int where 0 <= it <= 999

// These names end as a number does before its exponent's sign.
test "a number is the same in a formula as on its own, next to any name" (digits: Digits) {
  mantissa = each("{digits}", "{digits}.", ".{digits}", "{digits}.5")
  word = mantissa + each("", "e2", "e-2", "E-17", "e+03", "E+2")
  number = parse_number(word) else panic("`{word}` is a number")
  name = each("e", "side", "d2e", "d_2E")
  (text, expected) = each(
    (word, number),
    ("{name}-{word}", 8.0 - number),
    ("-{word}+{name}", 8.0 - number),
    ("{name}*{word}-1", 8.0 * number - 1.0),
    ("{word} * {name}+1", 8.0 * number + 1.0),
  )
  expect parse(text, [name]).value([8.0]) == expected
}
