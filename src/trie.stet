// Finds the last of some sorted fences that's at most a key, by comparing numbers.
//
// A fence is read as words of seven bytes. The root has the distinct first words, in order. A word
// that several fences share leads to a node of their next words, and so on. The fences themselves
// aren't kept: the caller knows each by a mark.
part proofs/trie

import ./entry { Span }

const word_size = 7

// A node is a span of `words`.
type Nodes {
  words: List<u64> = [],
  last_marks: List<Size> = [],  // for each word, the last of the fences that have it
  root: Span = Span { start: 0, end: 0 },
  children: Map<Size, Span> = Map(),  // by the place of a shared word
  owners: ProofOnly<List<Owners>> = proof_only([]),
}

pub type Trie {
  nodes: Nodes,
  pub readonly fences: ProofOnly<List<List<u8>>>,
  pub readonly marks: ProofOnly<List<Size>>,
}
  claim @fences.size == @marks.size
  claim @nodes.is_built(@fences, @marks, [])

pub spec fn are_ascending(fences: [List<u8>]) -> Bool {
  every later in 0..fences.size {
    every earlier in 0..later { fences[earlier] < fences[later] }
  }
}

// The low byte says how much of the key is left, so that a key comes before those that it begins.
inline fn word_of(key: [u8], skipped: Size) -> u64 {
  claim skipped <= key.size and result == word_at(key, skipped)

  rest = key[skipped..]
  (rest.load_le64_padded().swap_bytes() & ~0xff) | u64(min(rest.size, word_size + 1))
}

// A span of the fences that share their first `skipped` bytes, which end with the word at `parent`.
data Family { fences: Span, skipped: Size, parent: Size? }

pub fn Trie.of(marks: [Size], spans: [Span], text: [u8]) -> Trie {
  require marks.size == spans.size
  claim result.marks == marks and result.fences == spans.map(span => span.bytes(text))

  spec fences = spans.map(span => span.bytes(text))
  var nodes = Nodes {}
  var waiting: List<Family> = [
    Family { fences: Span { start: 0, end: marks.size }, skipped: 0, parent: none },
  ]
  while not waiting.is_empty() {
    invariant nodes.is_built(fences, marks, waiting)

    spec (had, was_waiting) = (nodes, waiting)
    family = waiting.remove(waiting.size - 1)
    start = nodes.words.size
    var at = family.fences.start
    while at < family.fences.end {
      invariant nodes.is_adding(had, fences, marks, was_waiting, waiting, at)

      word = word_of(spans[at].of(text), family.skipped)
      var end = at + 1
      while end < family.fences.end and word_of(spans[end].of(text), family.skipped) == word {
        invariant at < end <= family.fences.end and have_word(fences, at, end, family.skipped, word)

        end += 1
      }

      if end - at > 1 {
        same = Span { start: at, end }
        waiting.push(Family {
          fences: same,
          skipped: family.skipped + word_size,
          parent: nodes.words.size,
        })
      }

      nodes.words.push(word)
      nodes.last_marks.push(marks[end - 1])
      nodes.owners = proof_only(nodes.owners + [Owners { start: at, end, skipped: family.skipped }])
      at = end
    }

    node = Span { start, end: nodes.words.size }
    if family.parent is some(parent) { nodes.children[parent] = node } else { nodes.root = node }
  }

  Trie { nodes, fences: proof_only(fences), marks: proof_only(marks) }
}

// Where a key comes among the fences. `below` marks the last that's known to be at most the key. If
// the words can't tell the next from the key, `tied` marks that one, and the caller compares them.
pub data Position { below: Size?, tied: Size? }

// The first `count` fences are at most the key, and the rest are above it, except for a tied one.
pub spec fn Trie.is_position(self, key: [u8], count: Int, found: Position) -> Bool {
  above = if found.tied is none { count } else { count + 1 }
  0 <= count
    and above <= @fences.size
    and found.below == @marks.get(count - 1)
    and (found.tied is none or found.tied == @marks[count])
    and (count == 0 or @fences[count - 1] <= key)
    and (above == @fences.size or key < @fences[above])
}

pub inline fn Trie.position(self, key: [u8]) -> Position {
  claim if are_ascending(@fences) {
    any count in 0..=@fences.size { @is_position(key, count, result) }
  }

  spec is_valid = are_ascending(@fences)
  spec var family = Owners { start: 0, end: @fences.size, skipped: 0 }
  var node = @nodes.root, skipped: Size = 0, below: Size? = none
  loop {
    invariant if is_valid {
      family.skipped == skipped
        and @nodes.is_node(node, family)
        and leads_to(@fences, family, key)
        and below == @marks.get(family.start - 1)
    }

    word = word_of(key, skipped)
    at = node.start + @nodes.words[node.start..node.end].partition_point(other => other < word)
    spec count = if at < node.end { @nodes.owners.get(at)?.start else 0 } else { family.end }
    prove if is_valid {
      is_stop(@nodes, @fences, @marks, node, family, key, at, count)
    } by {
      stops_at(@nodes, @fences, @marks, node, family, key, at, count)
    }

    if at > node.start { below = @nodes.last_marks[at - 1] }
    if at == node.end or @nodes.words[at] != word {
      prove if is_valid { @is_position(key, count, Position { below, tied: none }) }
      return Position { below, tied: none }
    }

    node = @nodes.children.get(at) else {
      prove if is_valid {
        @is_position(key, count, Position { below, tied: @nodes.last_marks[at] })
      }

      return Position { below, tied: @nodes.last_marks[at] }
    }

    spec family = (@nodes.owners.get(at) else family).deeper()
    skipped += word_size
  }
}
