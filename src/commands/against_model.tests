// Sessions print what the plain model does.
import random
import server/scenarios
import ../manifest { Settings, default_section_size }
import ./generated { any_key, any_script, any_section_size, check_against_plain }

test "generated sessions print what the plain model does, stats too" (seed: u32) with scenarios {
  var rng = random.new(seed)
  settings = Settings {
    buffer_size: 1 + rng.below(600),
    allowance: rng.below(60),
    period: 1 + rng.below(60),
    section_size: any_section_size(edit rng),
  }

  spread = 1 + rng.below(300)
  check_against_plain(settings, List.filled_by(3, _ => any_script(edit rng, 80, spread)))
}

test "a long session, in several chunks, parts and shares, matches the plain model" with scenarios {
  set_time_limit(120s)
  var rng = random.new(1), input = ""
  for line in 0..6000 {
    key = any_key(edit rng, 3000)
    input.add(
      if rng.below(if line < 2000 { 2 } else { 12 }) == 0 {
        "put {key} {"v".repeat(rng.below(600))}\n"
      } else {
        "get {key}\n"
      }
    )
  }

  section_size = each(default_section_size, 40)
  settings = Settings { buffer_size: 100_000, allowance: 600, period: 1500, section_size }
  check_against_plain(settings, [input + "sections\nstats\n"])
}

test "large answers come in order, and are counted once" with scenarios {
  writes = "put a {"a".repeat(100_000)}\nput c {"c".repeat(100_000)}\nflush\n"
  lookups = "get a\nget b\nget c\n".repeat(4) + "stats\n"
  check_against_plain(Settings { buffer_size: 1 << 20, allowance: 0, period: 100 }, [
    writes,
    lookups,
  ])
}

test "a long stream of writes, to few keys or many, matches the plain model" with scenarios {
  spread = each(1, 100)
  writes = List.filled_by(43, n => "put k{(n % spread).zero_pad(2)} {n % 10}\n").join("")
  check_against_plain(Settings { buffer_size: 6, allowance: 9, period: 2 }, [
    writes,
    "get k00\nget k01-\nget k42\nstats\n",
  ])
}
