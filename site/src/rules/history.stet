// The changes to the plan that one tab can still take back.
import ./plan { Plan }

// The plan and its switch, just before a change.
pub data Snapshot { plan: Plan, is_applied: Bool }

// `latest` is the plan as this tab last knew it. If the saved plan is another, some other tab has
// changed it. A tab isn't always told of that, so each method is given the saved plan to compare.
pub type History { pub readonly earlier: List<Snapshot>, pub readonly latest: Plan }

pub fn History.new() -> History { History { earlier: [], latest: Plan {} } }

pub fn History.catch_up(edit self, saved: Plan) {
  claim @latest == saved
  claim @earlier == if saved.is_same_as(old @latest) { old @earlier } else { [] }

  if not saved.is_same_as(@latest) { @earlier = [] }
  @latest = saved
}

pub fn History.record(edit self, before: Snapshot, after: Plan) {
  spec kept = if before.plan.is_same_as(old @latest) { old @earlier } else { [] }
  claim @latest == after
  claim @earlier == if after.is_same_as(before.plan) { kept } else { kept + [before] }

  @catch_up(before.plan)
  if not after.is_same_as(before.plan) { @earlier.push(before) }
  @latest = after
}

// Returns where the switch goes back to, or none if there's nothing to undo.
pub fn History.undo(edit self, edit saved: Plan) -> Bool? {
  claim (result is none) == (old @earlier.is_empty() or not (old saved).is_same_as(old @latest))
  claim @latest == saved
  claim if result is some(is_applied) {
    old @earlier == @earlier + [Snapshot { plan: saved, is_applied }]
  } else {
    saved == old saved and @earlier.is_empty()
  }

  @catch_up(saved)
  before = try @earlier.pop()
  saved = before.plan
  @latest = saved
  before.is_applied
}

// The plan and the switch that Undo leaves, if it finds `saved` after a change has been recorded.
spec fn undone(history: History, before: Snapshot, after: Plan, saved: Plan) -> (Plan, Bool?) {
  var later = history, plan = saved
  later.record(before, after)
  switch = later.undo(edit plan)
  (plan, switch)
}

// No change loses a plan, whatever this tab had done or missed before it.
pub proof fn any_change_can_be_undone(history: History, before: Snapshot, after: Plan) {
  require not after.is_same_as(before.plan)
  claim undone(history, before, after, after) == (before.plan, some(before.is_applied))
}

// What another tab saves after this tab's change is never overwritten by Undo.
pub proof fn undo_spares_other_tabs(history: History, before: Snapshot, ours: Plan, theirs: Plan) {
  require not theirs.is_same_as(ours)
  claim undone(history, before, ours, theirs) == (theirs, none)
}
