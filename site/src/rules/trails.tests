import ./patterns { Pattern }

test "every trail goes from the tee to the rim of the cup" {
  layout = Pattern.rainbow.layout()
  (green, survey) = (try Green.of(layout), try Survey.of(layout))
  trails = Trails(green, survey)
  expect trails.widest.size == survey.widest.run.size and trails.others.size > 0
  for trail in trails.widest + trails.others {
    expect trail.first() == Vector.at(layout.tee)
    expect ((try trail.last()) - green.cup).length().is_near(2.125, 0.01)
  }
}
