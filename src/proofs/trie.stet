// Why the trie finds a key's place among the fences, though it only compares words.
part of trie

spec fn word_at(key: [u8], skipped: Int) -> u64 {
  rest = key.slice(skipped, key.size) else []
  (entry.head_of(rest) & ~0xff) | u64(min(rest.size, word_size + 1))
}

spec fn begin_alike(a: [u8], b: [u8], size: Int) -> Bool {
  0 <= size <= min(a.size, b.size) and a[..size] == b[..size]
}

// Of two keys that begin alike, the lower word is the lower key's. If their words are the same,
// they're equal or go on alike.
proof fn words_sort(a: [u8], b: [u8], skipped: Int) {
  require begin_alike(a, b, skipped)
  claim if word_at(a, skipped) < word_at(b, skipped) { a < b }
  claim if word_at(a, skipped) == word_at(b, skipped) {
    if b.size - skipped <= word_size { a == b } else { begin_alike(a, b, skipped + word_size) }
  }

  less_past(a, b, skipped)
  first_words_sort(a[skipped..], b[skipped..])
  prove a == a[..skipped] + a[skipped..] and b == b[..skipped] + b[skipped..]
}

proof fn first_words_sort(a: [u8], b: [u8]) {
  claim if word_at(a, 0) < word_at(b, 0) { a < b }
  claim if word_at(a, 0) == word_at(b, 0) {
    min(a.size, word_size + 1) == min(b.size, word_size + 1)
      and entry.shared_size(a, b) >= min(a.size, word_size)
  }

  same = entry.shared_size(a, b)
  less_past(a, b, same)
  cases min(same, word_size)
}

// The fences that have a word or lead to a node, and how many bytes of them come before it.
spec data Owners { start: Int, end: Int, skipped: Int }

spec fn Owners.deeper(self) -> Owners { Owners { ..self, skipped: @skipped + word_size } }

spec fn Family.owners(self) -> Owners {
  Owners { start: @fences.start, end: @fences.end, skipped: @skipped }
}

spec fn have_word(fences: [List<u8>], start: Int, end: Int, skipped: Int, word: u64) -> Bool {
  0 <= start < end <= fences.size
    and every number in start..end { word_at(fences[number], skipped) == word }
}

// The node's words divide the family's fences among them.
spec fn Nodes.is_node(self, node: Span, family: Owners) -> Bool {
  node.start <= node.end <= @owners.size == @words.size
    and family.end
      == (if node.start == node.end { family.start } else { @owners[node.end - 1].end })
    and every at in node.start..node.end {
      @owners[at].skipped == family.skipped
        and family.start <= @owners[at].start
        and @owners[at].end <= family.end
        and if at == node.start {
          @owners[at].start == family.start
        } else {
          @owners[at].start == @owners[at - 1].end and @words[at] != @words[at - 1]
        }
    }
}

spec fn Nodes.has_words(self, fences: [List<u8>], marks: [Size]) -> Bool {
  fences.size == marks.size
    and @words.size == @owners.size == @last_marks.size
    and every at, owners in @owners {
      have_word(fences, owners.start, owners.end, owners.skipped, @words[at])
        and @last_marks[at] == marks[owners.end - 1]
    }
}

// The family is all of the fences, or else those that share its parent.
spec fn Nodes.has_parent(self, family: Family, count: Int) -> Bool {
  parent = family.parent else return family.owners() == Owners { start: 0, end: count, skipped: 0 }
  parent < @owners.size
    and family.owners() == @owners[parent].deeper()
    and family.fences.end - family.fences.start > 1
}

// The root and every shared word have their nodes, unless their families are waiting.
spec fn Nodes.is_built(self, fences: [List<u8>], marks: [Size], waiting: [Family]) -> Bool {
  @has_words(fences, marks)
    and (every family in waiting { @has_parent(family, fences.size) })
    and (@is_node(@root, Owners { start: 0, end: fences.size, skipped: 0 })
      or any family in waiting { family.parent is none })
    and (every at, node in @children {
      at < @owners.size
        and @owners[at].end - @owners[at].start > 1
        and @is_node(node, @owners[at].deeper())
    })
    and every at, owners in @owners {
      owners.end - owners.start == 1
        or @children.has(at)
        or any family in waiting { family.parent == at }
    }
}

// The last family that was waiting has words for its fences as far as `at`.
spec fn Nodes.is_adding(
  self,
  had: Nodes,
  fences: [List<u8>],
  marks: [Size],
  was_waiting: [Family],
  waiting: [Family],
  at: Int,
) -> Bool {
  family = was_waiting.last() else return false
  @has_words(fences, marks)
    and had.words.is_prefix_of(@words)
    and had.owners.is_prefix_of(@owners)
    and @root == had.root
    and identical(@children, had.children)
    and was_waiting[..was_waiting.size - 1].is_prefix_of(waiting)
    and (every other in waiting { @has_parent(other, fences.size) })
    and (every added in had.owners.size..@owners.size {
      @owners[added].end - @owners[added].start == 1
        or any other in waiting { other.parent == added }
    })
    and family.fences.start <= at <= family.fences.end <= fences.size
    and @words.size <= 1 << 56
    and @is_node(
      Span { start: had.words.size, end: @words.size },
      Owners { ..family.owners(), end: at },
    )
    and (at == family.fences.start
      or at == family.fences.end
      or word_at(fences[at], family.skipped) != @words[@words.size - 1])
}

// The key begins as the family's fences do, and is between the others.
spec fn leads_to(fences: [List<u8>], family: Owners, key: [u8]) -> Bool {
  0 <= family.start <= family.end <= fences.size
    and (every number in family.start..family.end {
      begin_alike(fences[number], key, family.skipped)
    })
    and (family.start == 0 or fences[family.start - 1] <= key)
    and (family.end == fences.size or key < fences[family.end])
}

// What's known once a node's words before `at`, which have `count` fences before them, are passed.
spec fn is_stop(
  nodes: Nodes,
  fences: [List<u8>],
  marks: [Size],
  node: Span,
  family: Owners,
  key: [u8],
  at: Int,
  count: Int,
) -> Bool {
  node.start <= at <= node.end <= nodes.words.size
    and nodes.has_words(fences, marks)
    and 0 <= count <= fences.size
    and (count == 0 or fences[count - 1] <= key)
    and (if at == node.start {
      count == family.start
    } else {
      nodes.last_marks[at - 1] == marks.get(count - 1)
    })
    and if at == node.end or nodes.words[at] != word_at(key, family.skipped) {
      count == fences.size or key < fences[count]
    } else {
      owners = nodes.owners[at]
      count < owners.end <= fences.size
        and (owners.end == fences.size or key < fences[owners.end])
        and (owners.end - owners.start == 1 or leads_to(fences, owners.deeper(), key))
    }
}

proof fn stops_at(
  nodes: Nodes,
  fences: [List<u8>],
  marks: [Size],
  node: Span,
  family: Owners,
  key: [u8],
  at: Int,
  count: Int,
) {
  require are_ascending(fences),
    nodes.has_words(fences, marks),
    nodes.is_node(node, family),
    leads_to(fences, family, key)
  require node.start <= at <= node.end,
    count == if at < node.end { nodes.owners[at].start } else { family.end }
  require at == node.start or nodes.words[at - 1] < word_at(key, family.skipped)
  require at == node.end or nodes.words[at] >= word_at(key, family.skipped)
  claim is_stop(nodes, fences, marks, node, family, key, at, count)

  skipped = family.skipped
  if at > node.start {
    prove count == nodes.owners[at - 1].end
      and word_at(fences[count - 1], skipped) == nodes.words[at - 1]
    words_sort(fences[count - 1], key, skipped)
  }

  if at < node.end {
    end = nodes.owners[at].end
    prove every number in count..end { word_at(fences[number], skipped) == nodes.words[at] }
    words_sort(key, fences[count], skipped)
    if nodes.words[at] == word_at(key, skipped) {
      if at + 1 < node.end {
        prove nodes.owners[at + 1].start == end
          and word_at(fences[end], skipped) == nodes.words[at + 1]
        words_sort(fences[end], fences[count], skipped)
        words_sort(key, fences[end], skipped)
      }

      if end - count > 1 {
        words_sort(fences[count + 1], key, skipped)
        prove every number in count..end {
          begin_alike(fences[number], key, skipped + word_size)
        } by {
          words_sort(fences[number], key, skipped)
        }
      }
    }
  }
}
