import codec
import ./samples { open_g_banjo, score_of }

fn performance_of(melody: Str) -> Performance {
  Performance(score_of(open_g_banjo + "tempo: 600\n" + melody), 100)
}

fn file_of(melody: Str) -> List<u8> {
  var file = List<u8>()
  write(performance_of(melody), bytes => file.extend(bytes))
  file
}

fn levels_of(file: [u8]) -> List<Int> {
  file[44..].chunks(2).map(pair => Int(i16.wrap(pair.load_le16(0))))
}

fn peak_of(file: [u8]) -> Int? { levels_of(file).map(level => level.abs()).max() }

test "the header describes the samples that follow" {
  file = file_of("G3 r")
  expect file.size == 44 + 2 * 8820
  expect codec.hex(file[..44])
    == "524946460c45000057415645666d7420100000000100010044ac0000885801000200100064617461e8440000"
}

test "one string or five are equally loud, and never clipped" {
  expect peak_of(file_of(each("G3 r", "D3:1/64 G3 B3 D4 G4:1 r"))) == 29_000
}

expect peak_of(file_of("C3")) == 0

test "the file has each sample of the mix, in order and to scale" {
  melody = "G3 E4 C3 B3:1/2 r"
  var mix = List<F64>()
  performance_of(melody).each_block(block => mix.extend(block))
  peak = mix.map(sample => sample.abs()).max() else panic("the mix has samples")
  saved = levels_of(file_of(melody))
  expect saved.size == mix.size
  for at, level in saved {
    expect (F64(level) - mix[at] * 29_000.0 / peak).abs() < 0.501
  }
}
