// The flags of real tasks, as their stat files give them.
const ordinary_flags = "4194304"
const zombie_flags = "4227084"
const kernel_thread_flags = "2129984"

// The fields that follow the name in a real file, with a different number in each that's used.
const fields =
  "S 2227 2226 1519 0 -1 {ordinary_flags} 101 102 103 104 105 106 107 108 20 0 3 0 5650 3133440 "
    + "411 18446744073709551615 93959953547264 93959953567145 140723840140272 0 0 0 0 0 0 0 0 0 17\n"

const status = "Name:\tTgid: 1\\nUid: 2 2\nState:\tR (running)\nTgid:\t2237\nPid:\t2240\n"
  + "Uid:\t1000\t33\t0\t0\nvoluntary_ctxt_switches:\t12\nnonvoluntary_ctxt_switches:\t5\n"

test "a stat file gives the process's own counts apart from its children's" {
  expect parse_stat("2237 (cat) {fields}") == Stat {
    name: "cat".bytes,
    started: 5650,
    usage: Counts { minor_faults: 101, major_faults: 103, user_ticks: 105, system_ticks: 106 },
    reaped: Counts { minor_faults: 102, major_faults: 104, user_ticks: 107, system_ticks: 108 },
    parent: 2227,
    thread_count: 3,
    state: :other,
    is_exiting: false,
    is_kernel_thread: false,
    stack_address: 140723840140272,
    is_randomized: true,
    has_loaded: true,
    ignores_children: false,
  }
}

test "zombies and kernel threads are recognized" {
  zombie = fields.replace("S ", "Z ").replace(ordinary_flags, zombie_flags)
  expect parse_stat("9 (a) {zombie}") is some(stat) and stat.state is :zombie and stat.is_exiting
  kernel = fields.replace(ordinary_flags, kernel_thread_flags)
  expect parse_stat("2 (kthreadd) {kernel}") is some(other) and other.is_kernel_thread
}

test "only the mask of ignored signals says that SIGCHLD is ignored" {
  // The masks are of pending, blocked, ignored and caught signals. SIGCHLD's bit is 65536.
  (masks, expected) = each(("0 0 65536 0", true), ("65536 65536 2147418111 65536", false))
  changed = fields.replace("140723840140272 0 0 0 0 0 0", "140723840140272 0 0 {masks}")
  expect parse_stat("9 (a) {changed}")?.ignores_children == expected
}

test "a name can't disturb the fields" (noise: List<u8>) {
  name = concat([noise, each("", ") Z 1 2 (", "\n")])
  expect parse_stat(concat(["7 (", name, ") ", fields])) is some(stat)
    and stat.name == name
    and stat.started == 5650
    and stat.usage.user_ticks == 105
}

test "a status file gives the effective user and the switches" {
  switches = Counts { voluntary_switches: 12, involuntary_switches: 5 }
  expect parse_status(status) == Status { process_number: 2237, user: 33, switches }
}

test "a container's first process is number 1 in its own namespace" {
  (numbers, expected) =
    each(("2237\t1", true), ("1", false), ("2237\t11", false), ("9\t1\t5", false))
  expect parse_status(status + "NStgid:\t{numbers}\n")?.leads_container == expected
}

test "a file that's cut short or has a wrong number isn't read as zeros" {
  expect parse_stat(each("", "7 (a", "7 (a) S 1 2 3")) is none
  expect parse_stat("7 (a) " + fields.replace("105", each("-1", "x", "9223372036854775808")))
    is none
  expect parse_status(status.replace("nonvoluntary", "other")) is none
}

test "a command's arguments are joined by spaces" {
  expect parse_command("python3\0-m\0my app\0") == "python3 -m my app".bytes
  expect parse_command("nginx: worker\0\0\0\0") == "nginx: worker".bytes
}

test "each line of a cgroup file has a path" {
  paths = parse_cgroups("4:memory:/a:b\n0::/system.slice/web.service\n", false)
  expect paths.filter_map(path => path?.utf8_lossy()) == ["/a:b", "/system.slice/web.service"]
}
