// Carries out a prune. It takes effect in one small change. The marking before that and the
// sweeping after it go in batches, so that any prune fits in the memory that's left when it's full.
import cores
import server/listener
import server/rules
import server/slots
import ./names { Digest, Name }
import ./state { State, database }

const rows_per_batch = 1_000

pub data Report { retired: Size, dropped: Size, bytes: Size }

pub fn run(shot: Name, revision: Size) -> Report {
  one_at_a_time(() => {
    mark_ahead(shot, revision)
    (retired, dropped) = change(draft => draft.prune(shot, revision))
    sweep(shot)
    Report { retired, dropped, bytes: 0 }
  })
}

// No client can tell that this has happened.
fn mark_ahead(shot: Name, revision: Size) {
  plan = read_plan(shot, revision)
  var last: Digest? = none
  loop {
    batch = database.state().mismarked(shot, plan.unused, last, rows_per_batch)
    if batch.is_empty() { return }
    last = batch.last()
    change(draft => draft.mark(shot, plan.unused, batch))
  }
}

fn read_plan(shot: Name, revision: Size) -> Frozen<state.Plan> {
  saved = database.state()
  cores.compute(() => Frozen.of(saved.plan_prune(shot, revision)))
    else fail listener.EndReason.aborted
}

// Sweeps up after any prune that was cut short. What can't be swept now is out of sight meanwhile.
pub fn finish_all() {
  for shot in database.state().pruned_shots() {
    sweep(shot) catch e { Log.line("can't finish pruning {shot}: {e}") }
  }
}

fn sweep(shot: Name) {
  loop {
    revisions = database.state().retired_revisions(shot, rows_per_batch)
    if revisions.is_empty() { break }
    change(draft => draft.forget_retired(shot, revisions))
  }
}

fn one_at_a_time<R, E>(work: fn() -> R fails E) -> R fails E | listener.EndReason {
  slots.run_when_free("prune", () => 1, forever, work) else fail listener.EndReason.aborted
}

inline fn change<R: Copy + Owned, E: Copy + Owned>(
  make_edit: pure fn(edit State) -> R fails E,
) -> R {
  database.change(rules.no_caller(), (draft, tx) => {
    tx.allow_when_full()
    make_edit(edit draft)
  })
}
