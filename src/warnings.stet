// Things about the two files that could leave changes unexplained for no good reason.
import ./log { Log }
import ./rules { Home }

pub fn find(home: Home, log: Log) -> List<Text> {
  var warnings = List<Text>()
  if log.was_out_of_order {
    warnings.push("the log wasn't in order of time, so it was sorted")
  }

  for name in names_in(home) {
    if not log.kinds.has(name) { warnings.push("the log never mentions {name}") }
  }

  warnings
}

fn names_in(home: Home) -> Set<Text> {
  var names = Set<Text>()
  for rule in home.rules {
    for trigger in rule.triggers {
      if trigger is :event(event) | :held(event, _) { names.add(event.name) }
    }

    for canceler in rule.cancelers { names.add(canceler.name) }
    for condition in rule.conditions {
      if condition is :reading(name, _) { names.add(name) }
    }

    for action in rule.actions { names.add(action.device) }
  }

  for device, profile in home.profiles {
    names.add(device)
    for influence in profile.influences { names.add(influence.sensor) }
  }

  for switch, wires in home.wires {
    names.add(switch)
    for wire in wires { names.add(wire.device) }
  }

  names
}
