import json

fn process(name: Str, command: Str = "", user: Int = 0) -> Description {
  cgroups: List<List<u8>?> = [copy "/".bytes, copy "/system.slice/{name}.service".bytes]
  Description { name: name.bytes, user, details: Details { command: command.bytes, cgroups } }
}

const sample_rules = """
  [
    \{"service": "reports", "name": "python*", "command": "* reports.py*"},
    \{"service": "web", "name": "nginx", "user": 33},
    \{"service": "database", "cgroup": "*/postgres.service"},
    \{"service": "scripts", "name": "python?"}
  ]
  """

fn service(described: Description, previous: Text? = none) -> Text? {
  service_for(parse(sample_rules), described, previous)
}

test "the first rule that matches wins" {
  expect service(process("python3", "python3 reports.py --all")) == "reports"
  expect service(process("python3", "python3 other.py"), previous: "reports") == "scripts"
}

test "every condition has to hold, of the whole text" {
  expect service(process("nginx", user: 33)) == "web"
  expect service(process("nginx", user: 0)) is none
  expect service(process("nginx2", user: 33)) is none
  expect service(process("vi", "vi reports.py")) is none
}

test "any of a process's cgroups can match" { expect service(process("postgres")) == "database" }

test "a rule with no conditions matches everything, and no rules match nothing" {
  expect service_for(parse(`[{"service": "rest"}]`), process(""), none) == "rest"
  expect service_for(parse("[]"), process("nginx"), "web") is none
}

test "an exiting process stays in its service, unless what's left of it says otherwise" {
  exiting = Description { ..process("python3"), details: none }
  expect service(exiting, previous: "reports") == "reports"
  expect service(exiting, previous: "scripts") == "scripts"
  expect service(exiting, previous: none) == "scripts"
  expect service(Description { ..exiting, name: "vi".bytes }, previous: "reports") is none
}

test "a service is only a guess if a hidden detail could change it" {
  for (name, is_in_doubt) in [("python3", true), ("nginx", false)] {
    shown = process(name, user: 33)
    hidden = Description { ..shown, details: Details { command: none, cgroups: [] } }
    expect is_service_guess(parse(sample_rules), hidden) == is_in_doubt
    expect not is_service_guess(parse(sample_rules), shown)
  }

  either_way = parse(`[{"service": "web", "command": "web *"}, {"service": "web"}]`)
  expect not is_service_guess(either_way, Description { ..process("web"), details: none })
}

test "a mistake in a rule is refused" {
  source = each(
    `[{"service": "web", "nmae": "nginx"}]`,
    `[{"service": "web", "name": "a", "name": "b"}]`,
    `[{"service": ""}]`,
    `[{"name": "nginx"}]`,
    `[{"service": "web", "user": -1}]`,
    "",
  )
  expect parse(source) fails json.Error { .. }
}
