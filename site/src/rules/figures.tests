import ./lumber { BoardFeet, KerfEighths, Price, SpareInches, TrimInches, Usd }
import ./materials { CarpetRoll, CurveLoss, Rebound, Tenths }
import ./rail { BendLimit }

test "a material's field takes just what a hole can keep" {
  for n in -700..=700 {
    expect Figure.rebound.read("{n}") == Rebound.of(n).map(it => F64(it))
    expect Figure.curve_loss.read("{n}") == CurveLoss.of(n).map(it => F64(it))
    expect Figure.bend_limit.read("{n}") == BendLimit.of(n).map(it => F64(it))
    roll = Tenths.units(n)
    expect Figure.carpet_roll.read("{roll}") == CarpetRoll.of(roll).map(_ => F64(n) / 10.0)
  }
}

test "the order's fields take just what a course can keep" {
  for n in -50..=50 {
    expect Figure.board_length.read("{n}") == BoardFeet.of(n).map(it => F64(it))
    expect Figure.end_trim.read("{n}") == TrimInches.of(n).map(it => F64(it))
    expect Figure.spare.read("{n}") == SpareInches.of(n).map(it => F64(it))
    expect Figure.kerf.read("{F64(n) / 8.0}") == KerfEighths.of(n).map(it => F64(it) / 8.0)
  }

  for cents in -100..=100_100 {
    price = Usd.units(cents)
    expect Figure.price.read("{price}") == Price.of(price).map(_ => F64(cents) / 100.0)
  }
}

test "a count is shown as the number that it stands for" {
  for n in -1200..=1200 {
    expect Figure.spare.shown(n) == "{n}" and Figure.carpet_roll.shown(n) == "{Tenths.units(n)}"
    expect Figure.bow.shown(n) == "{F64(n) / 4.0}" and Figure.kerf.shown(n) == "{F64(n) / 8.0}"
  }

  for cents in 0..=99_999 { expect Figure.price.shown(cents) == "{Usd.units(cents)}" }
}

test "what a field shows reads back as the same count, all through its range" {
  figure = each(Figure.all)
  for count in figure.count_of(F64(figure.least))..=figure.count_of(figure.most) {
    expect figure.count_of(try figure.read(figure.shown(count))) == count
  }
}

expect Figure.kerf.read("0.1") is none and Figure.price.read("14.995") is none
expect Figure.rebound.read("55.5") is none and Figure.carpet_roll.read("5.55") is none
expect Figure.from_left.read("60.125") == 60.125
expect Figure.all.all(figure => ["", "NaN", "inf", "ten"].all(text => figure.read(text) is none))

// What may come before and after each figure's number, in the owner's words.
table marks(figure: Figure) -> (Str, Str) {
  :price                        => ("$", "")
  :rebound or :curve_loss       => ("", "%")
  :carpet_roll or :board_length => ("", "'")
  else                          => ("", `"`)
}

// Reads a character at a time, and shares nothing with the code.
fn number_meant(figure: Figure, text: Str) -> F64? {
  (before, after) = marks(figure)
  var rest = text.trim()
  if before != "" and rest.starts_with(before) { rest = rest[1..].trim() }
  if after != "" and rest.ends_with(after) { rest = rest[..rest.size - 1].trim() }

  var digits = 0, divisor = 1, sign = 1, has_digit = false, has_point = false
  for i, byte in rest.bytes {
    match byte {
      '0'..='9' => {
        (digits, has_digit) = (digits * 10 + Int(byte - '0'), true)
        if has_point { divisor *= 10 }
      }
      '.' if not has_point => has_point = true
      '-' if i == 0 => sign = -1
      '+' if i == 0 => {}
      else => return none
    }
  }

  if has_digit { F64(sign * digits) / F64(divisor) } else { none }
}

test "every short entry is taken just as the bare number would be, or else is refused" {
  figure = each(Figure.all)
  keys = ["", "0", "1", "5", ".", "-", "+", " ", "$", "%", "'", `"`, ",", "/", "e", "½"]
  for n in 0..keys.size.pow(4) {
    text = List.filled_by(4, place => keys[n / keys.size.pow(place) % keys.size]).join("")
    expected = if number_meant(figure, text) is some(number) {
      figure.read("{number}")
    } else {
      none
    }

    expect (text, figure.read(text)) == (text, expected)
  }
}

// A figure that's pasted may have a no-break space.
expect Figure.price.read("\u{a0}$ 9.50\t") == 9.5 and Figure.bow.read(` -6.25 " `) == -6.25
