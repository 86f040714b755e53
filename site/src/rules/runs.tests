fn row_of(marks: Str) -> List<Outcome> {
  marks.bytes.map(mark => match mark {
    'o' => Outcome.drops
    '>' => :rolls_over
    else => :misses
  })
}

expect widest_run([]).size == 0
expect widest_run(row_of("..>>.")).size == 0
expect widest_run(row_of(".oo>ooo.ooo.")) == Run { start: 4, size: 3 }
expect widest_run(row_of("oo.ooo.oo")) == Run { start: 7, size: 4 }
expect widest_run(row_of("oooo")) == Run { start: 0, size: 4 }

expect stretches(row_of("o>>.oo"), :drops) == [Run { start: 0, size: 1 }, Run { start: 4, size: 2 }]
expect stretches(row_of("o>>.oo"), :rolls_over) == [Run { start: 1, size: 2 }]
