# HELP service_cpu_seconds_total Processor time used by the service's processes.
# TYPE service_cpu_seconds_total counter
service_cpu_seconds_total{service="web",mode="user"} 12.01
service_cpu_seconds_total{service="web",mode="system"} 12.02
service_cpu_seconds_total{service="batch",mode="user"} 0.07
service_cpu_seconds_total{service="batch",mode="system"} 0.50
# HELP service_page_faults_total Page faults taken by the service's processes.
# TYPE service_page_faults_total counter
service_page_faults_total{service="web",kind="minor"} 1203
service_page_faults_total{service="web",kind="major"} 1204
service_page_faults_total{service="batch",kind="minor"} 0
service_page_faults_total{service="batch",kind="major"} 0
# HELP service_context_switches_total Context switches of the service's threads.
# TYPE service_context_switches_total counter
service_context_switches_total{service="web",kind="voluntary"} 1205
service_context_switches_total{service="web",kind="involuntary"} 1206
service_context_switches_total{service="batch",kind="voluntary"} 0
service_context_switches_total{service="batch",kind="involuntary"} 0
# HELP service_coverage_gaps_total Times that the totals may have missed something.
# TYPE service_coverage_gaps_total counter
# Last between 2027-01-15T08:00:00.000Z and 2027-01-15T08:01:00.000Z: the collector wasn't running, so it missed workers that came and went.
service_coverage_gaps_total{reason="collector_stopped"} 1
# Last between 2027-01-15T08:00:00.000Z and 2027-01-15T08:01:00.000Z: a worker left, and what it used after its last sample is unknown.
service_coverage_gaps_total{service="web",reason="worker_departed"} 1
# HELP service_last_sample_timestamp_seconds When the last sample in these totals was taken.
# TYPE service_last_sample_timestamp_seconds gauge
service_last_sample_timestamp_seconds 1800000060
