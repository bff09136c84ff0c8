// The published file, in Prometheus's text format.
import ./books { Books }
import ./counts { Count, Counter, Counts }
import ./gaps { Gap }

part report_spec

table Metric | title: Str                       | help: Str {
  cpu        | "service_cpu_seconds_total"      | "Processor time used by the service's processes."
  faults     | "service_page_faults_total"      | "Page faults taken by the service's processes."
  switches   | "service_context_switches_total" | "Context switches of the service's threads."
}

table series_of(counter: Counter) -> (Metric, Str) {
  :user_ticks           => (:cpu, `mode="user"`)
  :system_ticks         => (:cpu, `mode="system"`)
  :minor_faults         => (:faults, `kind="minor"`)
  :major_faults         => (:faults, `kind="major"`)
  :voluntary_switches   => (:switches, `kind="voluntary"`)
  :involuntary_switches => (:switches, `kind="involuntary"`)
}

const gaps_title = "service_coverage_gaps_total"
const time_title = "service_last_sample_timestamp_seconds"

pub fn render(kept: Books) -> Text {
  // It begins with exactly one line for each total of each service in the books.
  claim (section(kept, :cpu) + section(kept, :faults) + section(kept, :switches)).is_prefix_of(
    result.bytes
  )

  metric_text(kept, :cpu)
    + metric_text(kept, :faults)
    + metric_text(kept, :switches)
    + notes_text(kept)
}

fn metric_text(kept: Books, metric: Metric) -> Text {
  claim result.bytes == section(kept, metric)

  var text = heading(metric.title, "counter", metric.help)
  for service, totals in kept.ledger.totals { text.add(service_text(service, totals, metric)) }
  text
}

fn service_text(service: Str, totals: Counts, metric: Metric) -> Text {
  claim result.bytes == service_lines(service, totals, metric)

  var text = ""
  for counter in Counter.all {
    if series_of(counter).0 == metric {
      text.add(total_line(service, counter, totals.get(counter)))
    }
  }

  text
}

fn total_line(service: Str, counter: Counter, total: Count) -> Text {
  claim result.bytes == spelled(service, counter, total)

  (metric, label) = series_of(counter)
  amount = if metric is :cpu { seconds(total) } else { "{total}" }
  "{metric.title}\{{service_label(service)},{label}} {amount}\n"
}

fn notes_text(kept: Books) -> Text {
  var text = ""
  text.add(heading(gaps_title, "counter", "Times that the totals may have missed something."))
  for gap, note in kept.gaps.notes {
    text.add("# Last between {note.latest.from} and {note.latest.to}: {gap.reason.explanation}.\n")
    text.add("{gaps_title}\{{gap_labels(gap)}} {note.count}\n")
  }

  if kept.sampled_at is some(time) {
    text.add(heading(time_title, "gauge", "When the last sample in these totals was taken."))
    text.add("{time_title} {time.seconds()}\n")
  }

  text
}

fn heading(title: Str, kind: Str, help: Str) -> Text {
  "# HELP {title} {help}\n# TYPE {title} {kind}\n"
}

// /proc counts 100 ticks to the second (USER_HZ), whatever the kernel's own timer does.
fn seconds(ticks: Count) -> Text { "{ticks / 100}.{(ticks % 100).zero_pad(2)}" }

fn service_label(service: Str) -> Text {
  escaped = service.replace("\\", `\\`).replace(`"`, `\"`).replace("\n", `\n`)
  "service=\"{escaped}\""
}

fn gap_labels(gap: Gap) -> Text {
  reason = "reason=\"{gap.reason.name}\""
  if gap.service is some(service) { "{service_label(service)},{reason}" } else { reason }
}

// Whether every total in the report `earlier` is in `later` too, and is no lower there.
pub fn follows(later: Str, earlier: Str) -> Bool {
  now = totals_in(later) else return false
  before = totals_in(earlier) else return false
  before.all((series, was) => now.get(series) is some(amount) and amount >= was)
}

// Gives each total in units of its last digit. Returns none if the text isn't a report.
fn totals_in(report: Str) -> Map<Text, Int>? {
  var totals = Map<Text, Int>()
  for line in report.split('\n') {
    if line.is_empty() or line.starts_with("#") or line.starts_with(time_title) { continue }
    (series, amount) = line.cut_last(' ')
    totals[series] = try (try amount).replace(".", "").to_int()
  }

  totals
}
