import ./pieces { Piece }
import ./random_pieces { random_piece, with_open_strings, with_repeats }
import ./samples { score_of }

fn awkward_shifts_chosen(piece: Piece) -> Int {
  score_of(piece.text()).played_shifts().count(shift => shift == :awkward)
}

test "no fingering that plays each written note one way has fewer awkward shifts" {
  set_time_limit(120s)
  var shifting = 0, constrained = 0
  for seed in 0..6000 {
    drawn = random_piece(seed, max_strings: 3, max_frets: 16, max_notes: 8)
    varied = if seed % 3 == 0 { with_open_strings(drawn, seed) } else { drawn }
    piece =
      with_repeats(Piece { ..varied, reach: min(varied.reach, 3) }, seed, longest: 1 + seed % 4)
    fewest = piece.fewest_awkward_as_played()
    expect awkward_shifts_chosen(piece) == fewest
    if fewest > 0 { shifting += 1 }
    if fewest > awkward_shifts_chosen(piece.as_played()) { constrained += 1 }
  }

  // The comparison would show little if a second fingering could never have done better.
  expect shifting > 1000 and constrained > 20
}
