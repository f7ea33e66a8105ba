// Finds feedback loops: chains in which what a rule did led to its doing so again.
import ./history { ChangeId, FiringId, History }
import ./rules { RuleId }

// One trip around a loop. It has a change by each of the loop's rules, and then the change that the
// first rule made when it fired again.
pub data Lap { changes: List<ChangeId> }

pub data Loop {
  rules: List<RuleId>,  // Each sets off the next, and the last sets off the first.
  laps: List<Lap>,
}

data Link { rule: RuleId, change: ChangeId }

// Returns the loops in the order that they first closed.
pub fn find(history: History) -> List<Loop> {
  // For each firing that changed something, the chain that led to it. Finished laps are cut out, so
  // a chain names a rule at most once, however long a loop has run.
  var chains = Map<FiringId, List<Link>>(), loops = Map<List<RuleId>, List<Lap>>()
  for (firing, id) in changes_by_firing(history) {
    if chains.has(firing) { continue }
    rule = history.firings[firing].run.rule
    var chain = chain_behind(history, chains, firing)
    if chain.find_where(link => link.rule == rule) is some(start) {
      links = chain.split_off(start)
      lap = Lap { changes: links.map(link => link.change) + [id] }
      loops.get_or_insert(lowest_first(links.map(link => link.rule)), []).push(lap)
    }

    chains[firing] = chain
  }

  loops.map((rules, laps) => Loop { rules, laps })
}

// A late device can report after the rules that it set off, so the changes' own order won't do.
fn changes_by_firing(history: History) -> List<(FiringId, ChangeId)> {
  var pairs = List<(FiringId, ChangeId)>()
  for id: ChangeId, change in history.changes {
    if history.firing_behind(change) is some(firing) { pairs.push((firing, id)) }
  }

  pairs.sorted()
}

fn chain_behind(
  history: History,
  chains: Map<FiringId, List<Link>>,
  firing: FiringId,
) -> List<Link> {
  change = history.change_behind(history.firings[firing].run.spark) else return []
  parent = history.firing_behind(history.changes[change]) else return []
  earlier = chains.get(parent) else panic("a firing comes before those that it leads to")
  earlier + [Link { rule: history.firings[parent].run.rule, change }]
}

// A loop is the same loop wherever it's entered.
fn lowest_first(rules: [RuleId]) -> List<RuleId> {
  start = rules.find_min_by(rule => Int(rule)) else panic("a loop has a rule")
  rules[start..] + rules[..start]
}

// Returns the sensors that the lap runs through. The log can't show that those links are real.
pub fn sensors_in(history: History, lap: Lap) -> Set<Text> {
  Set.of(lap.changes[1..].filter_map(id => {
    firing = try history.firing_behind(history.changes[id])
    entry = history.entry(try history.firings[firing].run.spark.entry())
    if entry.kind is :sensor { copy entry.name } else { none }
  }))
}
