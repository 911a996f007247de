// Shows where the filter memory is, and the wasted reads that were predicted and observed.
import unicode
import ./filter { slices_per_filter }
import ./periods { Periods, Tally }
import ./script
import ./sorted_file
import ./run_set { RunSet }

pub fn report(runs: RunSet, periods: Periods) -> Text {
  memory =
    "filter memory: {runs.pool.used.with_commas()} of {runs.pool.allowance.with_commas()} bytes"
  "{memory}\n\n{file_table(runs)}\n{period_table(periods)}"
}

fn file_table(runs: RunSet) -> Text {
  var rows: List<List<Text>> = [
    ["file", "keys", "bytes", "slices", "memory", "misses", "predicted waste", "observed waste"],
  ]
  for age, member in runs.members {
    loaded = runs.pool.filters[age]
    rows.push([
      sorted_file.file_name(member.run.id()),
      member.run.entries.key_count.with_commas(),
      member.run.entries.data_size.with_commas(),
      "{loaded.sum(slices => slices.size)}/{loaded.size * slices_per_filter}",
      loaded.sum(slices => slices.sum(slice => slice.size)).with_commas(),
      member.meters.sum(meter => meter.misses).with_commas(),
      whole_reads(member.meters.sum(meter => meter.predicted)).with_commas(),
      member.meters.sum(meter => meter.observed).with_commas(),
    ])
  }

  format_rows(rows)
}

fn period_table(periods: Periods) -> Text {
  var rows: List<List<Text>> = [["period", "lookups", "predicted waste", "observed waste"]]
  first_number = periods.ended - periods.recent.size + 1
  for index, period in periods.recent { rows.push(period_row("{first_number + index}", period)) }
  rows.push(period_row("current", periods.current))
  rows.push(period_row("total", periods.total))
  format_rows(rows)
}

fn period_row(name: Str, tally: Tally) -> List<Text> {
  predicted = whole_reads(tally.predicted)
  [name, tally.lookups.with_commas(), predicted.with_commas(), tally.observed.with_commas()]
}

fn whole_reads(reads: F64) -> Int {
  reads.round().to_int() else panic("a prediction is a count of reads")
}

// The first column has names, and the others have numbers.
fn format_rows(rows: [List<Text>]) -> Text {
  var alignments = List.filled(rows[0].size, unicode.Align.right)
  alignments[0] = :left
  unicode.format_table(rows, alignments)
}

// The lines aren't text, since a key may be any bytes.
pub fn list_sections(runs: RunSet) -> List<u8> {
  var lines = List<u8>()
  for age, member in runs.members {
    name = sorted_file.file_name(member.run.id())
    for number, section in member.run.entries.sections {
      slices = runs.slices(age, number)
      meter = member.meters[number]
      lines.extend("{name} {section.key_count} {slices.size} {slices.sum(slice => slice.size)} ")
      lines.extend("{meter.misses} {whole_reads(meter.predicted)} {meter.observed} ")
      script.add_key(edit lines, section.first_key)
      lines.push('\n')
    }
  }

  lines.extend("end\n")
  lines
}
