import random

fn similarity_of(a: Str, b: Str, least: Similarity = 0) -> Similarity? {
  Pattern(a.char_list()).similarity(b.char_list(), least)
}

expect similarity_of("", "") == 1_000_000 and similarity_of("a", "") == 0
expect similarity_of("abcd", "xaxc") == 500_000
expect similarity_of("абвг", "дежз") == 0
expect similarity_of("abc", "a", least: 500_000) == 500_000
expect similarity_of("abc", "a", least: 500_001) is none

// The textbook way to find the size of the longest common subsequence.
fn plain_common_size(a: [Char], b: [Char]) -> Int {
  var sizes = List.filled(a.size + 1, List.filled(b.size + 1, 0))
  for i in 0..a.size {
    for j in 0..b.size {
      sizes[i + 1][j + 1] = if a[i] == b[j] {
        sizes[i][j] + 1
      } else {
        max(sizes[i][j + 1], sizes[i + 1][j])
      }
    }
  }

  sizes[a.size][b.size]
}

// Long runs of one character make a carry pass through a whole word.
fn random_text(edit rng: random.Rng, size: Int) -> List<Char> {
  alphabet = "ab\u{7f}\u{80}é語".char_list()
  var text = List<Char>()
  while text.size < size {
    run = if rng.below(30) == 0 { rng.below(140) } else { 1 }
    text.grow_by(run, alphabet[rng.below(alphabet.size)])
  }

  text.first_items(size)
}

test "the fast comparison agrees with the textbook's" (seed: u64, size_a: u8, size_b: u8) {
  var rng = random.new(seed)
  a = random_text(edit rng, size_a)
  b = random_text(edit rng, size_b)
  expect Pattern(a).common_size(b) == plain_common_size(a, b)
}
