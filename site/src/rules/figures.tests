import ./lumber { BoardFeet, KerfEighths, Price, SpareInches, TrimInches, Usd }
import ./materials { CarpetRoll, CurveLoss, Rebound, Tenths }
import ./rail { BendLimit }

test "a material's field takes just what a hole can keep" {
  for n in -700..=700 {
    expect Figure.rebound.read("{n}") == Rebound.of(n).map(it => F64(it))
    expect Figure.curve_loss.read("{n}") == CurveLoss.of(n).map(it => F64(it))
    expect Figure.bend_limit.read("{n}") == BendLimit.of(n).map(it => F64(it))
    roll = Tenths.units(n)
    expect Figure.carpet_roll.read("{roll}") == CarpetRoll.of(roll).map(_ => F64(n) / 10.0)
  }
}

test "the order's fields take just what a course can keep" {
  for n in -50..=50 {
    expect Figure.board_length.read("{n}") == BoardFeet.of(n).map(it => F64(it))
    expect Figure.end_trim.read("{n}") == TrimInches.of(n).map(it => F64(it))
    expect Figure.spare.read("{n}") == SpareInches.of(n).map(it => F64(it))
    expect Figure.kerf.read("{F64(n) / 8.0}") == KerfEighths.of(n).map(it => F64(it) / 8.0)
  }

  for cents in -100..=100_100 {
    price = Usd.units(cents)
    expect Figure.price.read("{price}") == Price.of(price).map(_ => F64(cents) / 100.0)
  }
}

expect Figure.kerf.read("0.1") is none and Figure.price.read("14.995") is none
expect Figure.rebound.read("55.5") is none and Figure.carpet_roll.read("5.55") is none
expect Figure.from_left.read("60.125") == 60.125
expect Figure.all.all(figure => ["", "NaN", "inf", "ten"].all(text => figure.read(text) is none))
