// A home's rules and devices, as its rules file describes them.
import ./value { Test, Value }

pub type RuleId = index of Home.rules

pub data Trigger {
  name: Text,
  test: Test?,             // With none, any change will do.
  hold: Duration? = none,  // How long the test has to keep passing.
}

pub data Condition { name: Text, test: Test }
pub data Action { device: Text, value: Value }

pub data Rule {
  name: Text,
  line: Int,
  triggers: List<Trigger> = [],  // Any one of them sets the rule off.
  wait: Duration? = none,
  cancelers: List<Trigger> = [],     // Any one of them stops the rule's timers.
  conditions: List<Condition> = [],  // All of them have to hold when it fires.
  actions: List<Action> = [],
}

pub data Profile { reports_within: Duration? = none }

pub data Home { rules: List<Rule> = [], profiles: Map<Text, Profile> = Map() }

pub Trigger is Shown {
  fn text(self) -> Text {
    if @test is some(test) { "{@name} is {test}" } else { "{@name} changes" }
  }
}

pub Condition is Shown {
  fn text(self) -> Text { "{@name} is {@test}" }
}
