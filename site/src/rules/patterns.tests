import ./green { Green, aim_count }
import ./route { Route }
import ./survey { Survey }

test "every pattern keeps all of its putts in, and can be aced" {
  layout = Pattern.all[each(0..Pattern.all.size)].layout()
  green = try Green.of(layout)
  for aim in 0..aim_count { expect Route(green, aim).ending == :stops }
  expect (try Survey.of(layout)).drop_count > 0
}

expect Pattern.all.map(pattern => pattern.layout().unbuildable().size) == [0, 0, 1, 0, 0]

// These weren't worked out by hand. They're pinned so that a change to the physics, which would
// change the count for layouts that people have saved, doesn't go unnoticed.
expect Pattern.all.map(it => Survey.of(it.layout())?.drop_count else 0) == [336, 48, 110, 229, 344]
