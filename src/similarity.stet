// Measures how alike two texts are: the share of their characters that match in order.

// In parts per million.
pub type Similarity = Int where 0 <= it <= 1_000_000

// A text that's prepared for comparing with many others. For each character it has a mask, with a
// bit for each position where the text has that character.
pub type Pattern {
  size: Size,
  words_per_mask: Size,
  masks: List<u64>,  // one for each ASCII character, an empty one, and those in other_masks
  other_masks: Map<Char, Size>,
}

const empty_mask = 128

pub fn Pattern.new(text: [Char]) -> Pattern {
  var other_masks = Map<Char, Size>()
  for char in text {
    if Int(char) >= empty_mask and not other_masks.has(char) {
      other_masks[char] = empty_mask + 1 + other_masks.size
    }
  }

  words_per_mask = text.size.ceil_div(64)
  masks = List.filled((empty_mask + 1 + other_masks.size) * words_per_mask, u64(0))
  var pattern = Pattern { size: text.size, words_per_mask, masks, other_masks }
  for position, char in text {
    pattern.masks[pattern.mask_start(char) + position / 64] |= u64(1) << (position % 64)
  }

  pattern
}

fn Pattern.mask_start(self, char: Char) -> Int {
  mask = if Int(char) < empty_mask { Int(char) } else { @other_masks.get(char) else empty_mask }
  mask * @words_per_mask
}

// Returns none if the texts are less alike than `least`, which their sizes alone often show.
pub fn Pattern.similarity(self, other: [Char], least: Similarity) -> Similarity? {
  total = @size + other.size
  if share(min(@size, other.size), total) < least { return none }

  similarity = share(@common_size(other), total)
  if similarity >= least { similarity } else { none }
}

fn share(common: Int, total: Int) -> Similarity {
  if total == 0 { 1_000_000 } else { 2 * common * 1_000_000 / total }
}

// Returns the size of the longest common subsequence, by the bit-parallel method of Crochemore and
// others (2001). `row` is a row of the usual table, with a 0 bit wherever its count goes up.
fn Pattern.common_size(self, other: [Char]) -> Int {
  var row = List.filled(@words_per_mask, u64.max_value())
  for char in other {
    start = @mask_start(char)
    var carry: u64 = 0
    for index in 0..row.size {
      word = row[index]
      matches = word & @masks[start + index]
      partial = word +% matches
      sum = partial +% carry
      carry = if partial < word or sum < partial { 1 } else { 0 }
      row[index] = sum | (word & ~matches)
    }
  }

  row.sum(word => (~word).count_ones())
}
