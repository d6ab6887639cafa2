// When the search gives up. It works in two rounds, each with a budget of leads to weigh.
//
// The first round is one try, with no deadline. If that gives up, the second makes tries under
// later and later deadlines, which share its budget. If no plan meets the last deadline, the search
// gives up, unless the order has earned extra effort. Then what's left goes to a last try with no
// deadline.
//
// A try ends its round by giving up if it weighs more leads than are left, if it keeps too many at
// once, or if the quickest recipe has too many steps.
import ./chart { Chart }
import ./recipe { Order }

pub data Limits {
  steps: Int,                  // In the recipe that's returned.
  leads: Int,                  // To weigh in each round.
  extra: ExtraEffort? = none,  // For the second round, if the order earns it.
}

pub data ExtraEffort {
  leads: Int,         // To weigh on top of the round's own.
  costly_after: Int,  // Once the round has weighed this many, its deadlines are further apart.
}

// A million leads take about a quarter of a second, or several seconds with hundreds of clashes.
pub const service_limits = Limits {
  steps: 1_000,
  leads: 1_000_000,
  extra: ExtraEffort { leads: 20_000_000, costly_after: 1_000_000 },
}

// The most leads that a try may keep at once, which bounds its memory.
const most_kept = 2_000_000

// Each group adds to the cost of a lead and of a deadline, so a chart with more than this gets less
// of both.
const usual_groups = 40

// About ten weeks.
const longest_deadline = 100_000

// At a finer tolerance, more leads seldom help.
fn earns_extra_effort(order: Order, charted: Chart) -> Bool {
  order.tolerance >= 0.1 and charted.groups.size <= usual_groups
}

// A deadline takes memory and work for each of its minutes in each group.
fn last_deadline(charted: Chart) -> Int {
  longest_deadline * usual_groups / max(charted.groups.size, usual_groups)
}

// ## A round's budget

pub type Budget { steps: Int, leads: Int, extra: ExtraEffort?, weighed: Int = 0 }

pub fn Limits.first_round(self) -> Budget { Budget { steps: @steps, leads: @leads, extra: none } }

pub fn Limits.second_round(self, order: Order, charted: Chart) -> Budget {
  extra = if earns_extra_effort(order, charted) { @extra } else { none }
  Budget { steps: @steps, leads: @leads + (extra?.leads else 0), extra }
}

// Counts `leads` more as weighed, by a try that's keeping `kept`. Returns whether it may go on.
pub fn Budget.spend(edit self, leads: Int, kept: Int) -> Bool {
  @weighed += leads
  @weighed <= @leads and kept <= most_kept
}

pub fn Budget.allows_steps(self, steps: Int) -> Bool { steps <= @steps }

// Returns how many minutes to put this deadline off by for the next try, or none if it's the last.
pub fn Budget.next_delay(self, deadline: Int, charted: Chart) -> Int? {
  until_last = last_deadline(charted) - deadline
  if until_last <= 0 { return none }

  // The less time that the quickest plan has to spare, the more sizes are ruled out. But each try
  // repeats the work of the last, so costly ones are further apart.
  is_costly = @extra is some(effort) and @weighed > effort.costly_after
  1 + if is_costly { min(deadline / 2, until_last) } else { deadline / 16 }
}

pub fn Budget.has_a_last_try(self) -> Bool { @extra is not none }
