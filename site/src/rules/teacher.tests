const strict: Teacher = Teacher {
  x: 0.0,
  routine: [
    Spell { seconds: 3 },
    Spell { seconds: 2, look: Look { from: -90.0, to: -60.0, sweep: 40.0 } },
  ],
}

test "she writes, looks, and starts again" {
  expect strict.view(each(0, 359, 600, 959), []) is none
  expect strict.view(each(360, 599, 960), []) is not none
}

test "halfway through a sweep, her view has moved half of the way" {
  expect strict.view(480, []) == View { eye: xy(0.0, -300.0), from: -70.0, to: -40.0, screens: [] }
}

test "there's a second's warning of where she'll look" {
  expect strict.coming_view(each(0, 239, 360, 599), []) is none
  expect strict.coming_view(each(240, 359), []) == strict.view(360, [])
}
