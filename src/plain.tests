// A plain model of the store, for tests to compare the real one with. It keeps its files as maps,
// and takes one request at a time.
import ./budget { Offer, Saving }
import ./file_helpers { Version }
import ./filter { Slice, SliceCount, slices_per_filter }
import ./manifest { Settings }
import ./periods { Tally }
import ./script { Request }
import ./sorted_file { SectionSize }
import ./tiers

type Entries = Map<List<u8>, Version>

fn size_of(key: [u8], version: Version) -> Size {
  var encoded = List<u8>()
  version.entry(key).append_to(edit encoded)
  encoded.size
}

type Section {
  keys: List<List<u8>>,  // in order
  share: F64,
  slices: List<Slice>,
  loaded: SliceCount = 0,
  lookups: F64 = 0.0,
  would_waste: [F64; slices_per_filter + 1] = [0.0; slices_per_filter + 1],
  forecast: [F64; slices_per_filter + 1] = [0.0; slices_per_filter + 1],
  life: Tally = Tally {},  // Its lookups are the misses.
}

type File {
  id: Size,
  entries: Entries,
  last_key: List<u8>,
  data_size: Size,
  sections: List<Section>,
}

fn File.new(id: Size, take entries: Entries, section_size: Int) -> File {
  all_keys = entries.keys().sorted()
  sections = all_keys.chunks(section_size).map(keys => {
    hashes = keys.map(key => filter.hash(key))
    slices = List<Slice>.filled_by(slices_per_filter, number => filter.plain_slice(hashes, number))
    Section { keys: copy keys, share: F64(keys.size) / F64(all_keys.size), slices }
  })

  data_size = entries.map((key, version) => size_of(key, version)).sum()
  File { id, entries, last_key: all_keys[all_keys.size - 1], data_size, sections }
}

fn Section.memory(self) -> Int { @loaded * @slices[0].size }

fn Section.revise_forecast(edit self) {
  var imagined = @share
  for count in 0..=slices_per_filter {
    @forecast[count] = (@would_waste[count] + imagined) / (@lookups + 1.0)
    if count < slices_per_filter { imagined *= filter.pass_rate(@slices[count]) }
  }
}

// Each slice passes the part that it was seen to, with 16 more misses that go by its bits.
fn Section.smooth_forecast(edit self) {
  for number, slice in @slices {
    passed = @would_waste[number + 1] + 16.0 * filter.pass_rate(slice)
    @forecast[number + 1] = @forecast[number] * (passed / (@would_waste[number] + 16.0))
  }
}

// A section that's forecast to miss less than half of its fair share is expected to miss that half,
// and its slices' savings rise by the same factor.
fn Section.offer(self, file: File) -> Offer {
  fair_share = file.sections.sum(section => section.forecast[0]) * @share
  is_quiet = @forecast[0] < fair_share / 2.0
  savings = List<Saving>.filled_by(slices_per_filter, number => {
    var reads = @forecast[number]
    if is_quiet { reads = reads / @forecast[0] * (fair_share / 2.0) }
    reads *= 1.0 - filter.pass_rate(@slices[number])
    (reads * F64(1 << 56)).to_int(0, 1 << 60) else panic("a slice saves at most one read")
  })

  Offer { slice_size: @slices[0].size, savings }
}

// Counts a lookup of a key that the file doesn't hold, and returns the reads that it wastes.
fn File.miss(edit self, key: [u8]) -> Size {
  at = @sections.find_last_where(section => section.keys[0][..] <= key) else return 0
  if key > @last_key[..] { 0 } else { @sections[at].miss(key) }
}

fn Section.miss(edit self, key: [u8]) -> Size {
  @life.lookups += 1
  ruled_out = filter.plain_ruled_out_by(@slices[..@loaded], filter.hash(key))
  for count in 0..=(ruled_out else @loaded) { @would_waste[count] += 1.0 }
  if ruled_out is not none { return 0 }

  @life.observed += 1
  var chance = 1.0
  for number in @loaded..slices_per_filter {
    chance *= filter.pass_rate(@slices[number])
    @would_waste[number + 1] += chance
  }

  1
}

pub type PlainStore {
  settings: Settings,
  next_id: Size = 2,
  buffer: Entries = Map(),
  logged: Size = 0,
  files: List<File> = [],  // oldest first
  periods: List<Tally> = [],
  current: Tally = Tally {},
  total: Tally = Tally {},
}

pub fn PlainStore.new(settings: Settings) -> PlainStore { PlainStore { settings } }

pub fn PlainStore.set_section_size(edit self, size: SectionSize) { @settings.section_size = size }

// Returns what `run` prints for these lines, with one space between the columns of a table.
pub fn PlainStore.serve_script(edit self, input: Str) -> Text {
  var output = ""
  for line in input.lines() {
    if not line.is_empty() { output.add(@serve(script.parse(line))) }
  }

  output
}

fn PlainStore.serve(edit self, request: Request) -> Text {
  match request {
    :put(key, value) => @write(key, :value(value))
    :put_new(key, value) => {
      if @get(key) is some(:value(_)) { return "exists\n" }
      @write(key, :value(value))
      return "stored\n"
    }
    :delete(key) => @write(key, :deleted)
    :flush => @flush()
    :sync => return "synced\n"
    :stats => return @stats()
    :sections => return @sections()
    :get(key) => {
      some(:value(value)) = @get(key) else return "missing\n"
      return "found {escaped(value)}\n"
    }
  }

  ""
}

fn escaped(plain: [u8]) -> Text {
  plain.utf8_lossy().replace("\\", `\\`).replace("\n", `\n`).replace("\r", `\r`)
}

fn PlainStore.write(edit self, key: [u8], take version: Version) {
  @logged += size_of(key, version)
  @buffer[copy key] = version
  if @logged >= @settings.buffer_size { @flush() }
}

fn PlainStore.flush(edit self) {
  if @buffer.is_empty() { return }
  @files.push(File.new(@next_id, replace(edit @buffer, Map()), @settings.section_size))
  @next_id += 2  // The new log takes an id too.
  @logged = 0
  while @next_merge() is some(first) {
    var merged: Entries = Map()
    for _ in 0..tiers.runs_per_merge {
      for key, version in @files.remove(first).entries { merged[key] = version }
    }

    if first == 0 { merged.retain((_, version) => version is not :deleted) }
    if not merged.is_empty() {
      @files.insert(first, File.new(@next_id, merged, @settings.section_size))
    }

    @next_id += 1
  }

  @reassign()
}

fn PlainStore.next_merge(self) -> Size? {
  tiers.next_merge(@files.map(file => ends_reached(file.data_size, @settings.buffer_size)))
}

// The tiers end at 2, 8, 32 and so on times the buffer, and at 1/2, 1/8, 1/32 and so on of it, for
// as long as that's at least 4,096 bytes.
fn ends_reached(size: Size, buffer_size: Size) -> Int {
  factors = [2, 8, 32, 128, 512, 2048, 8192, 32_768, 131_072, 524_288]
  factors.count(factor => size >= factor * buffer_size)
    + factors.count(factor => buffer_size >= 4096 * factor and size * factor >= buffer_size)
}

fn PlainStore.for_each_section(edit self, visit: fn(edit Section)) {
  for edit file in @files {
    for edit section in file.sections { visit(edit section) }
  }
}

fn PlainStore.reassign(edit self) {
  are_whole = @files.all(file => file.sections.size == 1)
  @for_each_section((edit section) => {
    section.revise_forecast()
    if not are_whole { section.smooth_forecast() }
  })

  offers = @files.flat_map(file => file.sections.map(section => section.offer(file)))
  picks = budget.assign(offers, @settings.allowance).picks
  var index = 0
  @for_each_section((edit section) => {
    section.loaded = picks.count(pick => pick == index)
    index += 1
  })
}

fn PlainStore.get(edit self, key: [u8]) -> Version? {
  var predicted = 0.0, wasted = 0
  @for_each_section((edit section) => {
    section.lookups += 1.0
    section.life.predicted += section.forecast[section.loaded]
    predicted += section.forecast[section.loaded]
  })

  var found: Version? = copy @buffer.get(key)
  for edit file in reverse @files {
    if found is not none { break }
    found = copy file.entries.get(key)
    if found is none { wasted += file.miss(key) }
  }

  @current = counted(@current, predicted, wasted)
  @total = counted(@total, predicted, wasted)
  if @current.lookups >= @settings.period {
    @periods.push(replace(edit @current, Tally {}))
    @reassign()
    @for_each_section((edit section) => {
      section.lookups /= 2.0
      for edit reads in section.would_waste { reads /= 2.0 }
    })
  }

  found
}

fn counted(tally: Tally, predicted: F64, wasted: Size) -> Tally {
  Tally {
    lookups: tally.lookups + 1,
    predicted: tally.predicted + predicted,
    observed: tally.observed + wasted,
  }
}

fn PlainStore.stats(self) -> Text {
  used = @files.sum(file => file.sections.sum(section => section.memory()))
  var text = "filter memory: {used} of {@settings.allowance} bytes\n\n"
  text.add("file keys bytes slices memory misses predicted waste observed waste\n")
  for file in @files {
    var loaded = 0, memory = 0, life = Tally {}
    for section in file.sections {
      loaded += section.loaded
      memory += section.memory()
      life.lookups += section.life.lookups
      life.predicted += section.life.predicted
      life.observed += section.life.observed
    }

    text.add("{file.id.zero_pad(6)}.run {file.entries.size} {file.data_size} ")
    text.add(row("{loaded}/{16 * file.sections.size} {memory}", life))
  }

  text.add("\nperiod lookups predicted waste observed waste\n")
  for index in max(@periods.size - 8, 0)..@periods.size {
    text.add(row("{index + 1}", @periods[index]))
  }

  text + row("current", @current) + row("total", @total)
}

fn PlainStore.sections(self) -> Text {
  var text = ""
  for file in @files {
    for section in file.sections {
      Tally { lookups: misses, predicted, observed } = section.life
      text.add("{file.id.zero_pad(6)}.run {section.keys.size} {section.loaded} {section.memory()} ")
      text.add("{misses} {predicted.round()} {observed} ")
      text.add(escaped(section.keys[0]).replace(" ", `\s`) + "\n")
    }
  }

  text + "end\n"
}

fn row(name: Str, tally: Tally) -> Text {
  "{name} {tally.lookups} {tally.predicted.round()} {tally.observed}\n"
}

// Takes the padding and the commas out of the real store's tables, to match the model's.
pub fn without_padding(output: Str) -> Text {
  output.lines()
    .map(line => {
      if line.starts_with("found") { return "{line}\n" }
      "{line.replace(",", "").words().list().join(" ")}\n"
    })
    .join("")
}
