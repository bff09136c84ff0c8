// Shows the collector as much of a process as Linux would, and compares where its use goes with
// where the rules would put it if nothing were hidden.
import ./books { Books }
import ./fake_proc { FakeTask, add_to_proc, booted_disk }
import ./gaps { Gap }
import ./proc
import ./rules { Rule }

with Fs, Disk, FileInfo, FileControl = booted_disk()

type Word = a | b

data Program { name: Word, command: Word, cgroup: Word }

data SmallRule { service: Word, name: Word?, command: Word?, cgroup: Word? }

type Look = whole | no_command | zombie | zombie_in_removed_cgroup

// Which hierarchy has the services' cgroups.
type Layout = unified | legacy

fn SmallRule.rule(self) -> Rule {
  Rule {
    service: @service.name,
    name: @name.map(word => copy word.name),
    command: @command.map(word => copy word.name),
    cgroup: @cgroup.map(word => "/{word.name}"),
  }
}

fn SmallRule.fits(self, program: Program) -> Bool {
  (@name else program.name) == program.name
    and (@command else program.command) == program.command
    and (@cgroup else program.cgroup) == program.cgroup
}

fn Look.is_zombie(self) -> Bool { self is :zombie | :zombie_in_removed_cgroup }

fn cgroup_file(cgroup: Word, look: Look, layout: Layout) -> Text {
  match layout {
    :legacy if look.is_zombie() => "4:cpu:/\n0::/\n"
    :legacy => "4:cpu:/{cgroup.name}\n0::/\n"
    :unified if look is :zombie_in_removed_cgroup => "0::/{cgroup.name} (deleted)\n"
    :unified => "0::/{cgroup.name}\n"
  }
}

fn service_guesses(kept: Books) -> Int {
  kept.gaps.count(Gap { service: none, reason: :service_unsure })
}

test "use goes to the first rule that matches, or else the file says that it may not have" (
  small_rules: List<SmallRule>,
  sightings: List<(Program, Look)>,
  layout: Layout,
) {
  rule_list = small_rules.map(small => small.rule())
  var kept = Books.new(), task = FakeTask { number: 7 }
  for (program, look) in sightings {
    // A zombie is replaced, and any other process loads the next program. It then uses one tick.
    if task.is_zombie { task = FakeTask { number: 7, started: task.started + 1 } }
    task = FakeTask {
      ..task,
      name: program.name.name,
      command: if look is :whole { program.command.name } else { "" },
      cgroups: cgroup_file(program.cgroup, look, layout),
      is_zombie: look.is_zombie(),
      ticks: task.ticks + 1,
    }

    add_to_proc(task)
    before = copy kept
    kept.enter(proc.sample(Moment.epoch(), kept.request(rule_list)), rule_list)

    if service_guesses(kept) > service_guesses(before) {
      // There's no doubt unless a rule asks for something that's hidden.
      expect look is not :whole and small_rules.any(small => {
        small.command is not none
          or (small.cgroup is not none and layout is :legacy and look.is_zombie())
      })
    } else {
      right = small_rules.first_where(small => small.fits(program))?.service
      for service in Word.all {
        expect kept.ledger.total(service.name).user_ticks
          == before.ledger.total(service.name).user_ticks + if right == service { 1 } else { 0 }
      }
    }
  }
}

// Returns the service that a process gets, under this rule for "web" and then one for the rest.
fn service_of(task: FakeTask, rule: Rule) -> Text? {
  add_to_proc(task)
  rule_list: List<Rule> = [rule, Rule { service: "other" }]
  found = proc.sample(Moment.epoch(), Books.new().request(rule_list))
  rules.service_for(rule_list, found.processes[0].description, none)
}

test "a pattern takes no text that only resembles it, and looks at no other detail" {
  (pattern, text, is_match) = each(
    ("/web", "/web", true),
    ("/web", "/we", false),
    ("/web", "/web2", false),
    ("/web", "/web/a", false),
    ("/web", "/a/web", false),
    ("/web", "/wea", false),
    ("/web", "/wec", false),
    ("/web", "/WEB", false),
    ("/web", "/*", false),
    ("/w?b*", "/web a:b", true),
    ("/w?b*", "/wb", false),
    (`/w\*`, "/w*", true),
    (`/w\*`, "/web", false),
  )

  // The other details would give the opposite answer.
  other = if is_match { "/x" } else { pattern }
  task = FakeTask { number: 7, name: other, command: other, cgroups: "0::{other}\n" }
  web = Rule { service: "web" }
  (shown, rule) = each(
    (FakeTask { ..task, name: text }, Rule { ..web, name: pattern }),
    (FakeTask { ..task, command: "{text.replace(" ", "\0")}\0" }, Rule { ..web, command: pattern }),
    (FakeTask { ..task, cgroups: "4:cpu:{text}\n0::/\n" }, Rule { ..web, cgroup: pattern }),
    (FakeTask { ..task, cgroups: "4:cpu:/\n0::{text}\n" }, Rule { ..web, cgroup: pattern }),
  )

  expect service_of(shown, rule) == if is_match { "web" } else { "other" }
}
