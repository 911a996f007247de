import random
import system { FakeDisk }

with Fs, Disk, FileInfo, FileControl = FakeDisk.new()

fn create_with_buffer(buffer_size: manifest.Positive) { create("db", Settings { buffer_size }) }

type Key = Int where 0 <= it < 6
type Step = put(Key, List<u8>) | delete(Key) | flush

// Key 0 is empty, and each key is a prefix of the next.
fn key_bytes(key: Int) -> List<u8> { List.filled(key, u8(0)) }

test "lookups match a map, across flushes, merges and restarts" (
  sessions: List<List<Step>>,
  buffer_size: u8,
) {
  create_with_buffer(Int(buffer_size) % 32 + 1)
  var model = Map<Int, List<u8>>()
  for steps in sessions {
    with_store(
      "db",
      (edit db) => for step in steps {
        match step {
          :put(key, value) => {
            db.put(key_bytes(key), value)
            model[key] = value
          }
          :delete(key) => {
            db.delete(key_bytes(key))
            _ = model.swap_remove(key)
          }
          :flush => db.flush()
        }

        for key in 0..7 { expect db.get(key_bytes(key)) == model.get(key) }
      },
    )
  }
}

test "a long run through several tiers matches a map" {
  create_with_buffer(400)
  var rng = random.new(1), model = Map<Int, List<u8>>()
  for _ in 0..4 {
    with_store("db", (edit db) => {
      for _ in 0..500 {
        key = rng.below(800)
        if rng.below(4) == 0 {
          db.delete("k{key}")
          _ = model.swap_remove(key)
        } else {
          value = List.filled(rng.below(30), u8(rng.below(256)))
          db.put("k{key}", value)
          model[key] = value
        }
      }

      for key in 0..800 { expect db.get("k{key}") == model.get(key) }
    })
  }

  with_store("db", (edit db) => { expect db.tier_of(db.runs[0]) >= 2 })
}

test "equal runs merge in fours, and the merged files are removed" {
  create_with_buffer(7)
  with_store("db", (edit db) => {
    for n in 0..16 + 2 * 4 + 3 { db.put("k{n.zero_pad(3)}", "v") }
    expect db.runs.map(file => file.key_count()) == [16, 4, 4, 1, 1, 1]
  })

  expect io.list_names("db").size == 6 + 2
}

test "a merge of the oldest runs drops deleted keys for good" {
  create_with_buffer(1)
  with_store("db", (edit db) => {
    for key in ["a", "b"] { db.put(key, "") }
    for key in ["a", "b"] { db.delete(key) }
    expect db.runs.is_empty()
  })
}
