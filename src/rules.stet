// The ordered rules that say which service a process belongs to.
import glob
import json { Json }

// What the rules can ask about a process. The texts are bytes, since a process chooses its own.
pub data Description { name: List<u8>, user: Int, details: Details? }

// The kernel takes these from a process as it exits, before its last reading can be made.
pub data Details { command: List<u8>, cgroups: List<List<u8>> }

pub type ServiceName = Text where not it.is_empty(), "can't be empty"

// A rule matches if all the conditions that it gives hold. The texts are wildcard patterns.
pub data Rule {
  service: ServiceName,
  name: Text? = none,
  user: u32? = none,
  command: Text? = none,
  cgroup: Text? = none,
}

Rule is Json

// It's strict, because a misspelled condition would leave a rule that matches too much.
pub fn parse(source: [u8]) -> List<Rule> { json.decode_strict<List<Rule>>(source) }

// Returns the service of the first rule that matches. `previous` is the service that the process
// had at the last sample.
pub fn service_for(rules: [Rule], process: Description, previous: Text?) -> Text? {
  claim (result is none) == every rule in rules { not rule.matches(process, previous) }
  claim if result is some(service) {
    any first in 0..rules.size {
      rules[first].service == service
        and rules[first].matches(process, previous)
        and every earlier in 0..first { not rules[earlier].matches(process, previous) }
    }
  }

  first = try rules.find_where(rule => rule.matches(process, previous))
  rules[first].service
}

pub fn need_details(rules: [Rule]) -> Bool { rules.any(rule => rule.needs_details()) }

fn Rule.needs_details(self) -> Bool { @command is not none or @cgroup is not none }

fn Rule.matches(self, process: Description, previous: Text?) -> Bool {
  if not allows(@name, process.name) { return false }
  if @user is some(user) and user != process.user { return false }
  if not @needs_details() { return true }

  // The details of an exiting process are taken to be as they were. Otherwise its last reading
  // would fall through to a later rule.
  details = process.details else return previous == @service
  allows(@command, details.command)
    and (@cgroup is none or details.cgroups.any(path => allows(@cgroup, path)))
}

fn allows(pattern: Text?, text: [u8]) -> Bool {
  if pattern is some(given) { glob.matches_wildcard(given, text) } else { true }
}
