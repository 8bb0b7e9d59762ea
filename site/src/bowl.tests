fn folded(times: Int, steps_each: Int = 60) -> Bowl {
  var bowl = Bowl()
  for step in 0..times * steps_each {
    bowl.move_spatula(fold_path(F32(step) / F32(steps_each)), 1.0 / 60)
  }

  bowl
}

test "eight gentle folds make an even, airy batter" {
  expect Bowl().evenness() < 0.1
  bowl = folded(8)
  expect bowl.air > 360
  expect bowl.evenness() > 0.8
  expect not bowl.is_overworked()
}

test "folding too long or too fast knocks the air out again" {
  set_time_limit(60s)
  expect folded(26).air < 280
  expect folded(10, steps_each: 12).air < 280
}

test "stirring without lifting the spatula adds little air" {
  var bowl = Bowl()
  for step in 0..480 {
    bowl.move_spatula(vec2(0, -10) + direction(F32(step) * 0.1) * 5, 1.0 / 60)
  }

  expect bowl.air < 220
}

test "waving the spatula over the bowl does nothing" {
  var bowl = Bowl()
  for step in 0..100 {
    bowl.move_spatula(vec2(F32(step % 20) * 9 - 90, 40), 1.0 / 60)
  }

  expect bowl.air == Bowl().air and bowl.whites == Bowl().whites
}

test "unfolded batter pours its airy whites first, and its flat base last" {
  expect Bowl().air_for_row(0).all(air => air > 180)
  expect Bowl().air_for_row(13).all(air => air < 50)
}

// The share of all the batter that's whites. The grid's corners are outside the bowl.
fn share_of_whites(bowl: Bowl) -> F32 {
  inside = List.filled_by(across * down, index => index).filter(i => place_of(i).length() < radius)
  inside.sum(index => bowl.whites[index]) / F32(inside.size)
}

test "eight folds leave as much of the base in the bowl as there was" {
  expect share_of_whites(Bowl()).to_fixed(2) == "0.43"
  expect share_of_whites(folded(8)).to_fixed(2) == "0.43"
}

test "any stirring only moves the whites and the base about" (stops: [(i8, i8); 4]) {
  set_time_limit(120s)
  var bowl = Bowl()
  share = share_of_whites(bowl)
  for (x, y) in stops {
    for _ in 0..6 {
      bowl.move_spatula(vec2(F32(x), F32(y)) / 6 - vec2(0, 8), 1.0 / 60)
    }

    expect share_of_whites(bowl).is_near(share, 0.0001)
    expect bowl.whites.all(whites => -0.0001 < whites < 1.0001)
  }
}
