// Finds the last of some sorted fences that's at most a key, by comparing numbers.
//
// A fence is read as words of seven bytes. The root has the distinct first words, in order. A word
// that several fences share leads to a node of their next words, and so on. The fences themselves
// aren't kept: the caller knows each by a mark, and looks it up with `fence_at`.
import ./entry { Span }

const word_size = 7

// A node is a span of `words`.
pub type Trie {
  words: List<u64> = [],
  last_marks: List<Size> = [],  // for each word, the last of the fences that have it
  root: Span = Span { start: 0, end: 0 },
  children: Map<Size, Span> = Map(),  // by the place of a shared word
}

// The low byte says how much of the key is left, so that a key comes before those that it begins.
inline fn word_of(key: [u8], skipped: Size) -> u64 {
  rest = key[skipped..]
  (rest.load_le64_padded().swap_bytes() & ~0xff) | u64(min(rest.size, word_size + 1))
}

// A span of the fences that share their first `skipped` bytes, which end with the word at `parent`.
data Family { fences: Span, skipped: Size, parent: Size? }

pub fn Trie.of(marks: [Size], fence_at: fn(Size) -> Span, text: [u8]) -> Trie {
  var trie = Trie {}
  var waiting: List<Family> = [
    Family { fences: Span { start: 0, end: marks.size }, skipped: 0, parent: none },
  ]
  while waiting.pop() is some(family) {
    start = trie.words.size
    words = marks[family.fences.start..family.fences.end].map(mark => {
      word_of(fence_at(mark).of(text), family.skipped)
    })

    var fences = Span { start: 0, end: family.fences.start }
    for same in words.chunks_by(word => word) {
      fences = Span { start: fences.end, end: fences.end + same.size }
      if same.size > 1 {
        waiting.push(Family {
          fences,
          skipped: family.skipped + word_size,
          parent: trie.words.size,
        })
      }

      trie.words.push(same[0])
      trie.last_marks.push(marks[fences.end - 1])
    }

    node = Span { start, end: trie.words.size }
    if family.parent is some(parent) { trie.children[parent] = node } else { trie.root = node }
  }

  trie
}

// Returns the mark of the last fence that's at most the key, or none if they're all above it.
pub inline fn Trie.floor(self, key: [u8], fence_at: fn(Size) -> Span, text: [u8]) -> Size? {
  var node = @root, skipped: Size = 0, below: Size? = none
  loop {
    word = word_of(key, skipped)
    at = node.start + @words[node.start..node.end].partition_point(other => other < word)
    if at > node.start { below = @last_marks[at - 1] }
    if at == node.end or @words[at] != word { return below }
    node = @children.get(at) else {
      return if fence_at(@last_marks[at]).of(text) <= key { @last_marks[at] } else { below }
    }

    skipped += word_size
  }
}

// Keys of zeros and ones are often prefixes of each other, or differ only past a word's end.
fn key_for(pick: u8) -> List<u8> {
  concat([List.filled(Int(pick / 8), u8(0)), List.filled(Int(pick % 8), pick % 2)])
}

test "a trie finds the fence that a list would" (picks: List<u8>) {
  var fences = picks.map(key_for).sorted(), spans = List<Span>(), text = List<u8>()
  fences.dedup()
  for fence in fences {
    spans.push(Span { start: text.size, end: text.size + fence.size })
    text.extend(fence)
  }

  trie = Trie.of(List<Size>.filled_by(fences.size, n => n), n => spans[n], text)
  for pick in 0..256 {
    key = key_for(u8(pick))
    expect trie.floor(key, n => spans[n], text) == fences.find_last_where(fence => fence <= key)
  }
}
