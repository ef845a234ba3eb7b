import ./samples { banjo, note }

fn homes(reach: Reach) -> List<Int> { [1, 2, 3, 4].map(finger => home_offset(finger, reach)) }

test "the fingers spread over the reach" {
  expect homes(1) == [0, 0, 0, 0]
  expect homes(3) == [0, 1, 1, 2]
  expect homes(4) == [0, 1, 2, 3]
  expect homes(7) == [0, 2, 4, 6]
}

test "every fret within the reach has a finger, and none outside it" {
  reach = each(1..=12)
  for offset in -2..reach + 2 {
    expect [1, 2, 3, 4].any(finger => can_press(finger, offset, reach)) == (0 <= offset < reach)
  }
}

test "fingers never cross" {
  reach = each(1..=12)
  finger = each(1..=3)
  for offset in 0..reach {
    for later in finger + 1..=4 {
      for behind in 0..offset {
        expect not (can_press(finger, offset, reach) and can_press(later, behind, reach))
      }
    }
  }
}

test "the hand can't go behind the first fret" {
  choices = grips(banjo(), 4, note("E3").pitch).map(grip => (grip.finger, grip.position))
  expect choices == [(1, 2), (2, 1), (2, 2), (3, 1)]
}

test "an open string can be played with the hand anywhere" {
  expect grips(banjo(), 4, note("D3").pitch).map(grip => grip.position).size == 22
}
