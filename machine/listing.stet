// Describes what the machine did, in the program's own names.

import ../checker/conflict { Access, Thread }
import ../checker/report { Label }
import ./code { Code }
import ./machine { Site, Step, Wait }

pub fn label(code: Code, access: Access<Site>) -> Label {
  site = access.note
  Label {
    thread: code.threads[access.thread].name,
    section: section_name(code, site) else "lone access",
    place: code.variables[Int(access.address)].name,
    detail: "= {site.value} on line {site.line}",
  }
}

// Returns the cells of a step's row in a trace. An access has the number that reports give it.
pub fn row(code: Code, step: Step) -> List<Text> {
  operation = code.instructions[step.site.position].operation
  action = match operation {
    :read(_) | :await(_) =>
      "reads {code.variables[code.variable_read_by(operation)].name} = {step.site.value}"
    :write(variable) => "writes {code.variables[variable].name} = {step.site.value}"
    :lock(mutex) => "locks {code.mutexes[mutex]}"
    :unlock(mutex) => "unlocks {code.mutexes[mutex]}"
    :repeat(_) => "loops"
    else => panic("no other operation is a step")
  }

  [
    if step.access is some(number) { "#{number}" } else { "" },
    code.threads[step.thread].name,
    section_name(code, step.site) else "",
    action,
    "line {step.site.line}",
    if step.violation is none { "" } else { "<- closes a cycle" },
  ]
}

pub fn describe(code: Code, wait: Wait) -> Text {
  reason = match wait.awaited {
    :variable(name) => "awaits {name}"
    :mutex(name, holder) => "waits for {name}, which {code.threads[holder].name} holds"
  }

  "{code.threads[wait.thread].name}, on line {wait.line}, {reason}"
}

fn section_name(code: Code, site: Site) -> Text? {
  code.sections[try code.instructions[site.position].section]
}
