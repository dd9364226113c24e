// Two people draw on one account. The first version locks every access and still overdraws it, and
// the second holds the lock from the check to the update.

import atomicity

const racy = """
  shared balance = 100
  mutex account

  thread ann, bob
    atomic withdraw
      lock account
      local has_enough = balance >= 70
      unlock account
      if has_enough
        lock account
        balance = balance - 70
        unlock account
      end
    end
  end
  """

const mended = """
  shared balance = 100
  mutex account

  thread ann, bob
    atomic withdraw
      lock account
      if balance >= 70
        balance = balance - 70
      end
      unlock account
    end
  end
  """

fn check(title: Str, source: Str) {
  Console.print("== {title}")
  match atomicity.compile(source).search() {
    :flagged(run) => {
      for report in run.reports() { Console.print(report) }
      Console.print("\nThe whole run, which leaves {run.values["balance"]}:\n{run.trace()}\n")
    }
    :unfinished(run) => Console.print("A run didn't finish ({run.ending}):\n{run.trace()}\n")
    :gave_up => Console.print("Nothing was found, but there are too many schedules to try.")
    :serializable(count) => Console.print("All {count} schedules have a serial order.")
  }
}

fn main() {
  check("Locking each access", racy)
  check("Locking the whole section", mended)
}
