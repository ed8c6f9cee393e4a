import random

// Each letter or mark in the ways that it can be typed.
const letters: List<List<Text>> = [
  ["a", "A"],
  ["e", "E"],
  ["\u{eb}", "\u{cb}", "e\u{308}", "E\u{308}"],
  ["1"],
  ["'", "\u{2018}", "\u{2019}", "\u{2bc}"],
  ["\"", "\u{201c}", "\u{201d}"],
]

const gaps: List<Text> = [" ", "  ", "\u{a0}", "\u{3000}", " \u{200b} "]
const unseen: List<Text> = ["", "", "\u{feff}", "\u{200b}", "\u{ad}"]

// A name as a reader sees it is a list of words, and a word is a list of positions in `letters`.
fn draw_words(edit rng: random.Rng) -> List<List<Int>> {
  var words: List<List<Int>> = [[rng.below(letters.size)]]
  for _ in 0..rng.below(3) {
    if rng.chance(0.5) { words.push([]) }
    words[words.size - 1].push(rng.below(letters.size))
  }

  words
}

fn pick(edit rng: random.Rng, texts: [Text]) -> Text { texts[rng.below(texts.size)] }

fn spell(edit rng: random.Rng, words: [List<Int>]) -> Text {
  var text = ""
  for index, word in words {
    if index > 0 or rng.chance(0.2) { text.add(pick(edit rng, gaps)) }
    for letter in word {
      text.add(pick(edit rng, unseen) + pick(edit rng, letters[letter]))
    }
  }

  if rng.chance(0.2) { text.add(pick(edit rng, gaps)) }
  text
}

test "two spellings are one name just when a reader sees the same words" (seed: Int) {
  var rng = random.new(seed)
  for _ in 0..100 {
    a = draw_words(edit rng)
    b = if rng.chance(0.2) { copy a } else { draw_words(edit rng) }
    expect is_same(spell(edit rng, a), spell(edit rng, b)) == (a == b)
  }
}
