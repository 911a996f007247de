// Makes up scripts and settings, and checks a session's output against the plain model's.
import random
import server/scenarios { run_command }
import ../main { on_empty_machine }
import ../manifest { Settings, default_section_size }
import ../plain { PlainStore, without_padding }
import ../sorted_file { SectionSize }
import ./helpers { succeed }

// Keys share long and short prefixes, some are prefixes of others, and some need escapes.
pub fn any_key(edit rng: random.Rng, spread: Int) -> Text {
  prefixes: List<Text> = ["", "u:", "user:eu:", "user:eu:a-long-name-that-many-keys-share:", `a\s`]
  number = rng.below(spread)
  "{prefixes[number % prefixes.size]}{number / 10}{"\u{0}".repeat(number % 10 / 5)}"
}

pub fn any_value(edit rng: random.Rng) -> Text {
  match rng.below(40) {
    0 => "v".repeat(rng.below(5000))
    1 => `two words\n\\\r`
    else => "{rng.below(1000)}".repeat(rng.below(20))
  }
}

pub fn any_script(edit rng: random.Rng, lines: Int, spread: Int) -> Text {
  write_share = rng.below(100)
  put_new_share = [0, 20, 90][rng.below(3)]
  var input = ""
  for _ in 0..lines {
    key = any_key(edit rng, spread)
    input.add(
      if rng.below(50) == 0 {
        ["sync", "flush", "stats", "sections", ""][rng.below(5)]
      } else if rng.below(100) < put_new_share {
        "put-new {key} {any_value(edit rng)}"
      } else if rng.below(100) >= write_share {
        "get {key}"
      } else if rng.below(4) == 0 {
        "delete {key}"
      } else {
        "put {key} {any_value(edit rng)}"
      }
    )

    input.add(if rng.below(20) == 0 { "\r\n" } else { "\n" })
  }

  input + "sections\nstats\n"
}

pub fn any_section_size(edit rng: random.Rng) -> SectionSize {
  if rng.below(3) == 0 { default_section_size } else { 1 + rng.below(12) }
}

pub fn init_with(settings: Settings) {
  Settings { buffer_size, allowance, period, section_size } = settings
  sizes = "--buffer {buffer_size} --memory {allowance} --section {section_size}"
  succeed(["init {sizes} --period {period}"])
}

pub fn check_against_plain(settings: Settings, scripts: [Text]) {
  var model = PlainStore.new(settings)
  on_empty_machine(() => {
    init_with(settings)
    for input in scripts {
      real = run_command("db run", input)
      expect real.exit_code == 0 and real.stderr == ""
      expect without_padding(real.stdout) == model.serve_script(input)
    }
  })
}
