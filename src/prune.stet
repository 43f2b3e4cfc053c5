// Carries out a prune. It takes effect in one small change, and what it leaves behind is then swept
// away in batches, so that a prune of any size fits in the memory that's left when it's full.
import server/listener
import server/rules
import server/slots
import ./names { Name }
import ./state { State, database }

const rows_per_batch = 1_000

pub data Report { retired: Size, dropped: Size, bytes: Size }

pub fn run(shot: Name, revision: Size) -> Report {
  one_at_a_time(() => {
    retired = change(draft => draft.prune(shot, revision))
    sweep(shot)
    Report { retired, dropped: 0, bytes: 0 }
  })
}

// Sweeps up after any prune that was cut short. What can't be swept now is out of sight meanwhile.
pub fn finish_all() {
  for shot in database.state().pruned_shots() {
    sweep(shot) catch e { Log.line("can't finish pruning {shot}: {e}") }
  }
}

fn sweep(shot: Name) {
  loop {
    revisions = database.state().retired_revisions(shot, rows_per_batch)
    if revisions.is_empty() { break }
    change(draft => draft.forget_retired(shot, revisions))
  }
}

fn one_at_a_time<R, E>(work: fn() -> R fails E) -> R fails E | listener.EndReason {
  slots.run_when_free("prune", () => 1, forever, work) else fail listener.EndReason.aborted
}

inline fn change<R: Copy + Owned, E: Copy + Owned>(
  make_edit: pure fn(edit State) -> R fails E,
) -> R {
  database.change(rules.no_caller(), (draft, tx) => {
    tx.allow_when_full()
    make_edit(edit draft)
  })
}
