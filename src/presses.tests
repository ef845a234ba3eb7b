import ./melody { ticks_per_beat }
import ./samples { open_g_banjo, score_of }

// Writes each press as from>to:beats.
fn presses_of(melody: Str) -> Text {
  score = score_of(open_g_banjo + melody)
  ways = score.written.events.map(event => ways_to_play(event, score.written))
  find_presses(score.played, score.order, ways)
    .map(press => "{press.from}>{press.to}:{press.free_ticks / ticks_per_beat}")
    .join(" ")
}

test presses_of {
  "G3 r C3 :|"            => ""
  "A3 G3 :|"              => "0>0:0 0>0:1"
  "G3 A3 C4 r:2 :| E4"    => "1>1:1 1>2:0 2>1:3 1>2:0 2>4:2"
  "A3 G3 |1 C4 :|2 C3 E4" => "0>0:0 0>2:1 2>0:0 0>4:2"
  "A3 |: G3 |1 C4 :|2 E4" => "0>0:0 0>2:1 2>3:1"
}
