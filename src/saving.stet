// Saves changes, and knows whether one is in doubt. A change whose sync failed is never shown, but
// may still be in the journal for a restart to find, until the store saves another after it.
import error
import tasks
import server/rules
import server/saved_state
import ./state { database, State }

type Outcome = saved | no_effect | unknown

// Attempts are numbered as they begin, since they may hear how they ended in any order.
type Ledger {
  latest: Int = 0,
  under_way: Set<Int> = Set(),

  // While a change is in doubt, this is the latest attempt that may have been saved ahead of it.
  doubted_through: Int? = none,
}

shared port Attempts = Ledger { begin, end, latest_number, have_ended, is_any_in_doubt }
default Attempts = Ledger {}

const attempt_ended = tasks.Notify.new()

fn Ledger.begin(edit self) -> Int {
  @latest += 1
  @under_way.add(@latest)
  @latest
}

// Only the first call for an attempt counts.
fn Ledger.end(edit self, number: Int, outcome: Outcome) {
  if not @under_way.has(number) { return }
  @under_way.swap_remove(number)
  match outcome {
    :saved => if @doubted_through is some(last) and number > last { @doubted_through = none }
    :no_effect => {}
    :unknown => @doubted_through = @latest
  }

  attempt_ended.wake_all()
}

fn Ledger.latest_number(self) -> Int { @latest }

fn Ledger.have_ended(self, through: Int) -> Bool { @under_way.all(number => number > through) }

fn Ledger.is_any_in_doubt(self) -> Bool { @doubted_through is not none }

// If its connection is stopped while it waits for the disk, nobody learns how it ended.
unique type Attempt { number: Int } cleanup Attempts.end(number, :unknown)

// Makes one change to the State, and returns its result once it's on disk.
pub fn change<T: Copy + Owned, E: Copy + Owned>(apply: saved_state.Edit<State, T, E>) -> T {
  attempt = Attempt { number: Attempts.begin() }
  result = database.change(rules.no_caller(), apply) catch e {
    is_unknown = e is error.Error(failure) and not failure.had_no_effect()
    Attempts.end(attempt.number, if is_unknown { :unknown } else { :no_effect })
    fail e
  }

  Attempts.end(attempt.number, :saved)
  result
}

// Whether every change so far is either shown or gone for good. This waits for those that are under
// way, since one may be the first try of the caller's own.
pub fn is_all_settled() -> Bool {
  latest = Attempts.latest_number()
  attempt_ended.wait_until(forever, () => Attempts.have_ended(latest))
    and not Attempts.is_any_in_doubt()
}
