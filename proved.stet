// Two harms that must never happen, in a user's terms and without the checker's own definition of a
// conflict. These also have the checker's claims proved for notes of type Int.

import ./checker/checker { Checker }
import ./checker/conflict { Order, Thread }

// Whatever the threads did before, a lost update can't leave a run unflagged.
pub fn catches_lost_update(
  take checker: Checker<Int>,
  ann: Thread,
  bob: Thread,
  address: u64,
) -> ProofOnly<Bool> {
  require ann != bob, ann < checker.thread_count(), bob < checker.thread_count()
  claim result

  checker.begin(ann)
  _ = checker.read(ann, address, 1)
  _ = checker.write(bob, address, 2)
  checker.compact()
  _ = checker.write(ann, address, 3)
  checker.end(ann)

  spec run = checker.run
  spec size = run.accesses.size
  prove run.has(run.accesses[size - 3]),
    run.has(run.accesses[size - 2]),
    run.has(run.accesses[size - 1])
  prove every order: Order { not run.is_kept_by(order) }
  proof_only(run.is_flagged())
}

// Nobody is blamed while the threads only read, or only one thread makes accesses.
pub proof fn spares_harmless_runs(checker: Checker<Int>) {
  spec run = checker.run
  claim if every access in run.accesses { access.thread == run.accesses[0].thread } {
    not run.is_flagged()
  }

  claim if every access in run.accesses { access.kind is :read } { not run.is_flagged() }

  spec order = Order { positions: range_list(0, run.accesses.size) }
  prove if (every access in run.accesses { access.kind is :read })
      or every access in run.accesses { access.thread == run.accesses[0].thread } {
    run.is_kept_by(order)
  }
}
