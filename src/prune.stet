// Carries out a prune, in the steps that retention.stet describes. The marking and the sweeping go
// in batches, so that any prune fits in the memory that's left when it's full.
import cores
import error
import tasks
import server/listener
import server/saved_state
import server/slots
import ./arrivals
import ./batches
import ./names { Digest, Name }
import ./pieces
import ./saving
import ./state { Span, State, database }

pub data Report { retired: Size, dropped: Size, bytes: Int }

pub fn run(folder: pieces.Folder, shot: Name, revision: Size) -> Report {
  claim before State.prune(_, name, number) { name == shot and number == revision }
  claim before sweep(_, name) { name == shot and State.prune returned _ }

  one_at_a_time(() => {
    mark_ahead(shot, revision)
    (retired, dropped) = saving.change(:prune, draft => draft.prune(shot, revision))
    Report { retired, dropped, bytes: sweep(folder, shot) }
  })
}

// Returns what `run` would, and changes nothing.
pub fn rehearse(folder: pieces.Folder, shot: Name, revision: Size) -> Report {
  claim never uses saved_state.Database.change
  claim never uses files except [pieces.Folder.size_of]

  one_at_a_time(() => {
    plan = read_plan(shot, revision)
    var report = Report { retired: plan.retired, dropped: 0, bytes: 0 }
    for span in plan.spans {
      unused = read_unused(shot, span)
      report.dropped += unused.size
      report.bytes += bytes_to_remove(folder, shot, span, unused)
    }

    report
  })
}

fn bytes_to_remove(folder: pieces.Folder, shot: Name, span: Span, unused: Set<Digest>) -> Int {
  var bytes = 0
  batches.for_each<Digest>(
    (last, limit) => database.state()
      .pieces_to_sweep_after_dropping(shot, span, unused, last, limit),
    batch => {
      for digest in read_unshared(shot, batch) {
        give_way()
        bytes += folder.size_of(digest)
      }
    },
  )

  bytes
}

fn read_unshared(shot: Name, digests: [Digest]) -> Set<Digest> {
  saved = database.state()
  cores.compute(() => saved.unclaimed(digests, shot)) else fail listener.EndReason.aborted
}

// No client can tell that this has happened.
fn mark_ahead(shot: Name, revision: Size) {
  for span in read_plan(shot, revision).spans {
    unused = read_unused(shot, span)
    batches.for_each<Digest>(
      (last, limit) => database.state().mismarked(shot, span, unused, last, limit),
      batch => saving.change(:prune, draft => draft.mark(shot, unused, batch)),
    )
  }
}

// These hold no snapshot across a wait, which would keep a copy of every row that changed.
fn read_plan(shot: Name, revision: Size) -> state.Plan {
  database.state().plan_prune(shot, revision)
}

fn read_unused(shot: Name, span: Span) -> Set<Digest> {
  give_way()
  database.state().unused_pieces(shot, span)
}

// Sweeps up after any prune that was cut short. What can't be swept now is out of sight meanwhile.
pub fn finish_all(folder: pieces.Folder) {
  for shot in database.state().pruned_shots() {
    _ = sweep(folder, shot) catch e { Log.line("can't finish pruning {shot}: {e}") }
  }
}

// Returns the total size of the files that it removed.
fn sweep(folder: pieces.Folder, shot: Name) -> Int {
  batches.for_each<Size>(
    (last, limit) => database.state().retired_revisions(shot, last, limit),
    revisions => saving.change(:prune, draft => draft.forget_retired(shot, revisions)),
  )

  var bytes = 0, is_clean = true
  batches.for_each<Digest>(
    (last, limit) => database.state().dropped_pieces(shot, last, limit),
    batch => {
      stuck = arrivals.with_files_to_itself(() => remove_unclaimed(folder, batch, edit bytes))
      if not stuck.is_empty() { is_clean = false }

      // A row is all that says that a file has to go, so it stays until the file is gone for good.
      folder.sync()
      swept = batch.filter(digest => not stuck.has(digest))
      saving.change(:prune, draft => draft.forget_dropped(shot, swept))
    },
  )

  if not is_clean {
    fail error.new(500, "some dropped pieces' files couldn't be removed")
  }

  bytes
}

// Adds the size of each file that it removes to `bytes`. Returns the pieces whose files it
// couldn't.
fn remove_unclaimed(folder: pieces.Folder, dropped: [Digest], edit bytes: Int) -> Set<Digest> {
  // **Only what no shot has.** A file is removed only if the saved state has just said so.
  claim before State.unclaimed(_, asked, except) { asked == dropped and except is none }
  claim before pieces.Folder.remove(_, removed) {
    saved_state.Database.change returned _
      and any State.unclaimed returned free { free.has(removed) }
  }

  // Asking in a change puts this after any arrival that's been written but not yet confirmed.
  unclaimed = saving.change(:prune, draft => draft.unclaimed(dropped, none))
  var stuck = Set<Digest>()
  for digest in unclaimed {
    give_way()
    bytes += folder.remove(digest) catch e {
      Log.line("can't remove a piece's file: {e}")
      stuck.add(digest)
      continue
    }
  }

  stuck
}

fn give_way() {
  if not tasks.yield_now() { fail listener.EndReason.aborted }
}

fn one_at_a_time<R, E>(work: fn() -> R fails E) -> R fails E | listener.EndReason {
  slots.run_when_free("prune", () => 1, forever, work) else fail listener.EndReason.aborted
}
