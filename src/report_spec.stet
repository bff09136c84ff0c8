// What a reader expects the totals to look like. Apart from the wording of the headings, it shares
// nothing with the code that writes them.
part of report

spec fn section(kept: Books, metric: Metric) -> [u8] {
  "# HELP {metric.title} {metric.help}\n# TYPE {metric.title} counter\n".bytes
    + kept.ledger.totals.entry_list()
      .flat_map(entry => service_lines(entry.key, entry.value, metric))
}

spec fn service_lines(service: [u8], totals: Counts, metric: Metric) -> [u8] {
  opaque
  match metric {
    :cpu => spelled(service, :user_ticks, totals.user_ticks)
      + spelled(service, :system_ticks, totals.system_ticks)
    :faults => spelled(service, :minor_faults, totals.minor_faults)
      + spelled(service, :major_faults, totals.major_faults)
    :switches => spelled(service, :voluntary_switches, totals.voluntary_switches)
      + spelled(service, :involuntary_switches, totals.involuntary_switches)
  }
}

spec fn spelled(service: [u8], counter: Counter, total: Int) -> [u8] {
  opaque
  name = service.replace("\\", `\\`).replace(`"`, `\"`).replace("\n", `\n`)
  whole = signed_decimal(total)
  hundredths = signed_decimal(total / 100) + ".".bytes + zero_padded(total % 100, 2)
  match counter {
    :user_ticks => spelled_line("service_cpu_seconds_total", name, `mode="user"`, hundredths)
    :system_ticks => spelled_line("service_cpu_seconds_total", name, `mode="system"`, hundredths)
    :minor_faults => spelled_line("service_page_faults_total", name, `kind="minor"`, whole)
    :major_faults => spelled_line("service_page_faults_total", name, `kind="major"`, whole)
    :voluntary_switches =>
      spelled_line("service_context_switches_total", name, `kind="voluntary"`, whole)
    :involuntary_switches =>
      spelled_line("service_context_switches_total", name, `kind="involuntary"`, whole)
  }
}

spec fn spelled_line(title: [u8], service: [u8], label: [u8], amount: [u8]) -> [u8] {
  title + `{service="`.bytes + service + `",`.bytes + label + "} ".bytes + amount + "\n".bytes
}
