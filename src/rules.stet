// A home's rules and devices, as its rules file describes them.
import time { TimeOfDay }
import ./manner { Manner }
import ./stamp { Weekday }
import ./value { Test, Value }

pub type RuleId = index of Home.rules

pub type Delay = Duration where it > 0s

pub data Event {
  name: Text,
  test: Test?,  // With none, any change will do.
}

pub type Trigger =
  | event(Event)
  | held(Event, Delay)  // The event's test has to keep passing for this long.
  | daily(TimeOfDay)

pub type Condition =
  | reading(name: Text, Test)
  | hours(start: TimeOfDay, end: TimeOfDay)
  | days(List<Weekday>)

pub data Action { device: Text, value: Value }

pub data Rule {
  name: Text,
  line: Int,
  triggers: List<Trigger> = [],  // Any one of them sets the rule off.
  wait: Delay? = none,
  cancelers: List<Event> = [],       // Any one of them stops the rule's timers.
  conditions: List<Condition> = [],  // All of them have to hold when it fires.
  actions: List<Action> = [],
}

pub fn Rule.sets(self, device: Str) -> Bool { @actions.any(action => action.device == device) }

// A sensor that notices what a device does, as a light sensor notices a lamp.
pub data Influence { sensor: Text, delay: Duration }

pub data Profile {
  reports_within: Duration? = none,
  manner: Manner = Manner {},
  influences: List<Influence> = [],
}

// What a wall switch does to a device without going through the hub.
pub data Wire { press: Value, device: Text, effect: Effect }
pub type Effect = sets(Value) | toggles

pub data Home {
  rules: List<Rule> = [],
  profiles: Map<Text, Profile> = Map(),  // By device.
  wires: Map<Text, List<Wire>> = Map(),  // By switch.
}

const echoing = Manner {}

pub fn Home.manner_of(self, device: Str) -> read Manner {
  from self

  profile = @profiles.get(device) else return echoing
  profile.manner
}

pub Event is Shown {
  fn text(self) -> Text {
    if @test is some(test) { "{@name} is {test}" } else { "{@name} changes" }
  }
}

pub Condition is Shown {
  fn text(self) -> Text {
    match self {
      :reading(name, test) => "{name} is {test}"
      :hours(start, end) => "time is between {start} and {end}"
      :days(days) => "day is {days.map(day => day.name).join(" or ")}"
    }
  }
}
