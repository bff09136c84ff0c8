# HELP service_cpu_seconds_total Processor time used by the service's processes.
# TYPE service_cpu_seconds_total counter
service_cpu_seconds_total{service="web",mode="user"} 11.47
service_cpu_seconds_total{service="web",mode="system"} 0.00
service_cpu_seconds_total{service="batch",mode="user"} 0.25
service_cpu_seconds_total{service="batch",mode="system"} 0.02
# HELP service_page_faults_total Page faults taken by the service's processes.
# TYPE service_page_faults_total counter
service_page_faults_total{service="web",kind="minor"} 0
service_page_faults_total{service="web",kind="major"} 0
service_page_faults_total{service="batch",kind="minor"} 5000000000
service_page_faults_total{service="batch",kind="major"} 4
# HELP service_context_switches_total Context switches of the service's threads.
# TYPE service_context_switches_total counter
service_context_switches_total{service="web",kind="voluntary"} 1260
service_context_switches_total{service="web",kind="involuntary"} 0
service_context_switches_total{service="batch",kind="voluntary"} 0
service_context_switches_total{service="batch",kind="involuntary"} 6
# HELP service_coverage_gaps_total Times that the totals may have missed something.
# TYPE service_coverage_gaps_total counter
# Last between 2027-03-01T09:00:00.013382Z and 2027-03-01T09:00:00.059842Z: the collector wasn't running, so it missed workers that came and went.
service_coverage_gaps_total{reason="collector_stopped"} 1
# Last between 2027-03-01T09:00:00.013382Z and 2027-03-01T09:00:00.059842Z: the machine restarted, and use since the last save before that is lost.
service_coverage_gaps_total{reason="machine_rebooted"} 1
# Last between 2027-03-01T09:00:00.059842Z and 2027-03-01T09:00:01.134592Z: a process joined or left, and that interval's use all went to where it ended up.
service_coverage_gaps_total{service="web",reason="changed_service"} 1
# Last between 2027-03-01T09:00:00.059842Z and 2027-03-01T09:00:01.134592Z: a process joined or left, and that interval's use all went to where it ended up.
service_coverage_gaps_total{service="batch",reason="changed_service"} 1
# Last between 2027-03-01T09:00:00.059842Z and 2027-03-01T09:00:01.134592Z: a main thread may have been replaced, so some switches were left out.
service_coverage_gaps_total{service="batch",reason="main_thread_unsure"} 1
# Last between 2027-03-01T09:00:00.059842Z and 2027-03-01T09:00:01.134592Z: a thread ended, and its switches after its last sample are unknown.
service_coverage_gaps_total{service="web",reason="thread_departed"} 1
# Last between 2027-03-01T09:00:00.059842Z and 2027-03-01T09:00:01.134592Z: a worker left, and what it used after its last sample is unknown.
service_coverage_gaps_total{service="web",reason="worker_departed"} 1
# Last between 2027-03-01T09:00:02.175002Z and 2027-03-01T09:00:05.547722Z: a reading was below an earlier one, and isn't counted until it passes that.
service_coverage_gaps_total{service="batch",reason="reading_fell"} 2
# Last between 2027-03-01T09:00:01.134592Z and 2027-03-01T09:00:02.175002Z: a process or thread may have been counted before, so its past was left out.
service_coverage_gaps_total{service="web",reason="joined_late"} 1
# Last between 2027-03-01T09:00:02.175002Z and 2027-03-01T09:00:05.547722Z: a process couldn't be read, and loses its use if it leaves before it can be.
service_coverage_gaps_total{reason="process_unreadable"} 2
# Last between 2027-03-01T09:00:02.175002Z and 2027-03-01T09:00:05.240652Z: a sample couldn't be taken, and the collector's log says why.
service_coverage_gaps_total{reason="sample_failed"} 3
# Last between 2027-03-01T09:00:02.175002Z and 2027-03-01T09:00:05.547722Z: a sample was late, so more short-lived workers may have been missed.
service_coverage_gaps_total{reason="samples_delayed"} 1
# HELP service_last_sample_timestamp_seconds When the last sample in these totals was taken.
# TYPE service_last_sample_timestamp_seconds gauge
service_last_sample_timestamp_seconds 1803891605
