import ./green { Green, aim_count }
import ./route { Route }
import ./survey { Survey }

test "every pattern keeps all of its putts in, and can be aced" {
  layout = Pattern.all[each(0..Pattern.all.size)].layout()
  green = try Green.of(layout)
  for aim in 0..aim_count { expect Route(green, aim).ending == :stops }
  expect (try Survey.of(layout)).drop_count > 0
}

expect Pattern.all.map(pattern => pattern.layout().unbuildable().size) == [0, 0, 1, 0, 0]
