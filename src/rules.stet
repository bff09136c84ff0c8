// The ordered rules that say which service a process belongs to.
import crc
import glob
import json { Json }

// What the rules can ask about a process. The texts are bytes, since a process chooses its own.
pub data Description { name: List<u8>, user: Int, details: Details? }

// Each is none if the kernel doesn't show it, as for a process that's exiting.
pub data Details { command: List<u8>?, cgroups: List<List<u8>?> }

// Tells a later sample whether the process has changed in a way that the rules could see.
pub fn Description.checksum(self) -> u32 {
  var sum = crc.crc32(crc.crc32(0, "{@user} "), @name)
  details = @details else return sum
  if details.command is some(command) { sum = crc.crc32(sum, command) }
  for cgroup in details.cgroups {
    if cgroup is some(path) { sum = crc.crc32(sum, path) }
  }

  sum
}

pub type ServiceName = Text where not it.is_empty(), "can't be empty"

// A rule matches if all the conditions that it gives hold. The texts are wildcard patterns.
pub data Rule {
  service: ServiceName,
  name: Text? = none,
  user: u32? = none,
  command: Text? = none,
  cgroup: Text? = none,
  // This isn't a condition. It's the service that gets what the process's children used unseen.
  children: ServiceName? = none,
}

Rule is Json

// It's strict, because a misspelled condition would leave a rule that matches too much.
pub fn parse(source: [u8]) -> List<Rule> { json.decode_strict<List<Rule>>(source) }

// Returns the service of the first rule that matches. `previous` is the service that the process
// had at the last sample.
pub fn service_for(rules: [Rule], process: Description, previous: Text?) -> Text? {
  claim (result is none) == every rule in rules { not rule.matches(process, previous) }
  claim if result is some(service) {
    any first in 0..rules.size {
      rules[first].service == service
        and rules[first].matches(process, previous)
        and every earlier in 0..first { not rules[earlier].matches(process, previous) }
    }
  }

  first = try rules.find_where(rule => rule.matches(process, previous))
  rules[first].service
}

// Returns the `children` of the first rule that matches. Later rules aren't tried. Where hidden
// details leave several rules for the process's service, it keeps `previous_children` if it can.
pub fn children_service_for(
  rules: [Rule],
  process: Description,
  previous: Text?,
  previous_children: Text?,
) -> Text? {
  // Unless a rule depends on what's hidden, it's from the first rule whose conditions hold.
  claim every whole: Description {
    if fills_in(whole, process) and every rule in rules { rule.verdict(process) is not :unknown } {
      (result is none or any rule in rules { conditions_hold(rule, whole) })
        and every first, rule in rules {
          if conditions_hold(rule, whole)
              and every earlier in 0..first { not conditions_hold(rules[earlier], whole) } {
            result == rule.children
          }
        }
    }
  }

  first = rules[try rules.find_where(rule => rule.matches(process, previous))]
  if first.verdict(process) is :yes { return first.children }
  is_possible = candidates(rules, process).any(rule => {
    rule.service == first.service and rule.children == previous_children
  })

  if is_possible { previous_children } else { first.children }
}

// Whether the `children` service depends on details that are hidden.
pub fn is_children_guess(rules: [Rule], process: Description) -> Bool {
  certain = rules.first_where(rule => rule.verdict(process) is :yes)
  candidates(rules, process).any(rule => rule.children != certain?.children)
}

// Returns the rules that could be the first to match.
fn candidates(rules: [Rule], process: Description) -> List<Rule> {
  last = rules.find_where(rule => rule.verdict(process) is :yes) else (rules.size - 1)
  rules[..last + 1].filter(rule => rule.verdict(process) is not :no)
}

pub fn need_census(rules: [Rule]) -> Bool { rules.any(rule => rule.children is not none) }

// Whether the process's service depends on details that are hidden, so that it can only be guessed.
pub fn is_service_guess(rules: [Rule], process: Description) -> Bool {
  // If it isn't, the service is the one that the process would get with nothing hidden.
  claim result or every whole: Description, previous: Text? {
    if fills_in(whole, process) {
      service_for(rules, process, previous) == service_for(rules, whole, none)
    }
  }

  certain = rules.find_where(rule => rule.verdict(process) is :yes)
  service = certain.map(at => copy rules[at].service)
  rules[..certain else rules.size].any(rule => {
    rule.verdict(process) is :unknown and rule.service != service
  })
}

// README.md's table of conditions, for a process that has nothing hidden.
spec fn conditions_hold(rule: Rule, process: Description) -> Bool {
  process.details is some(details)
    and (if rule.user is some(user) { user == process.user })
    and (if rule.name is some(name) { glob.matches_wildcard(name, process.name) })
    and (if rule.command is some(command) {
      details.command is some(text) and glob.matches_wildcard(command, text)
    })
    and if rule.cgroup is some(cgroup) {
      any path in details.cgroups { path is some(text) and glob.matches_wildcard(cgroup, text) }
    }
}

// Whether `whole` has all that's shown in `part`, and hides nothing.
spec fn fills_in(whole: Description, part: Description) -> Bool {
  whole.name == part.name
    and whole.user == part.user
    and whole.details is some(all)
    and all.command is not none
    and (every path in all.cgroups { path is not none })
    and if part.details is some(shown) {
      (shown.command is none or shown.command == all.command)
        and shown.cgroups.size == all.cgroups.size
        and every at, path in shown.cgroups { path is none or path == all.cgroups[at] }
    }
}

pub fn need_details(rules: [Rule]) -> Bool {
  rules.any(rule => rule.command is not none or rule.cgroup is not none)
}

// Hidden details are taken to be as they were. Otherwise the last reading of an exiting process
// would fall through to a later rule.
fn Rule.matches(self, process: Description, previous: Text?) -> Bool {
  // With nothing hidden, it matches just when all of its conditions hold.
  claim if fills_in(process, process) { result == conditions_hold(self, process) }

  match @verdict(process) {
    :yes => true
    :no => false
    :unknown => previous == @service
  }
}

type Verdict = yes | no | unknown

table both(first: Verdict, second: Verdict) -> Verdict {
  :no  | _    => :no
  _    | :no  => :no
  :yes | :yes => :yes
  _    | _    => :unknown
}

fn Rule.verdict(self, process: Description) -> Verdict {
  if @name is some(name) and not glob.matches_wildcard(name, process.name) { return :no }
  if @user is some(user) and user != process.user { return :no }
  details = process.details else {
    return if @command is none and @cgroup is none { :yes } else { :unknown }
  }

  both(fits(@command, details.command), fits_any(@cgroup, details.cgroups))
}

fn fits(pattern: Text?, text: List<u8>?) -> Verdict {
  wanted = pattern else return :yes
  shown = text else return :unknown
  if glob.matches_wildcard(wanted, shown) { :yes } else { :no }
}

fn fits_any(pattern: Text?, texts: [List<u8>?]) -> Verdict {
  if pattern is none or texts.any(text => fits(pattern, text) is :yes) { return :yes }
  if texts.any(text => text is none) { :unknown } else { :no }
}
