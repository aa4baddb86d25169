// Saves changes, and decides what a client is told of one that wasn't saved. A change whose sync
// failed is in doubt: it's never shown, but may still be in the journal for a restart to find,
// until the store saves another after it.
import error
import tasks
import server/rules
import ./rejection { Rejection }
import ./state { database, State }

// `not_saved` promises that no change is in doubt, and `maybe_saved` promises nothing.
pub type Unsaved = not_saved | maybe_saved

pub fn Unsaved.reply(self) -> Text { "ERR {@name}\n" }

type MemoryIsFull {}

// Makes one change to the State, and returns its result once it's on disk. It fails with the
// change's own Rejection, or with Unsaved.
pub fn change<T: Copy + Owned>(
  apply: fn(edit State, Moment) -> T fails Rejection | MemoryIsFull,
) -> T {
  attempt = Attempt { number: Attempts.begin() }
  result = database.change(rules.no_caller(), (state, tx) => apply(edit state, tx.now)) catch e {
    match e {
      Rejection(reason) => {
        Attempts.end(attempt.number, :no_effect)
        fail reason
      }
      MemoryIsFull(_) => {
        Log.line("can't save a trim or a rename: the day has filled its share of the memory")
        fail give_up(attempt, :no_effect)
      }
      error.Error(failure) => {
        Log.line("can't save a change: {failure}")
        fail give_up(attempt, if failure.had_no_effect() { :no_effect } else { :unknown })
      }
    }
  }

  Attempts.end(attempt.number, :saved)
  result
}

// The same, for a change that's only saved if the memory has room for what it adds.
pub fn change_if<T: Copy + Owned>(
  has_room: Bool,
  apply: fn(edit State, Moment) -> T fails Rejection,
) -> T {
  change((state, now) => {
    result = apply(edit state, now)

    // This comes second, so that the repeat of a trim that landed is still told that it's stale.
    if not has_room { fail MemoryIsFull {} }
    result
  })
}

// Even an attempt that had no effect may be the repeat of one that a restart would bring back.
fn give_up(attempt: Attempt, outcome: Outcome) -> Unsaved {
  Attempts.end(attempt.number, outcome)
  if outcome is :no_effect and is_all_settled() { :not_saved } else { :maybe_saved }
}

// Whether every change so far is either shown or gone for good. This waits for those that are under
// way, since one may be the first try of the caller's own.
fn is_all_settled() -> Bool {
  latest = Attempts.latest_number()
  attempt_ended.wait_until(forever, () => Attempts.have_ended(latest))
    and not Attempts.is_any_in_doubt()
}

// ## The attempts that are under way or in doubt

type Outcome = saved | no_effect | unknown

// Attempts are numbered as they begin, since they may hear how they ended in any order.
type Ledger {
  latest: Int = 0,
  under_way: Set<Int> = Set(),

  // While a change is in doubt, this is the latest attempt that may have been saved ahead of it.
  doubted_through: Int? = none,
}

shared port Attempts = Ledger { begin, end, latest_number, have_ended, is_any_in_doubt }
default Attempts = Ledger {}

const attempt_ended = tasks.Notify.new()

fn Ledger.begin(edit self) -> Int {
  @latest += 1
  @under_way.add(@latest)
  @latest
}

// Only the first call for an attempt counts.
fn Ledger.end(edit self, number: Int, outcome: Outcome) {
  if not @under_way.has(number) { return }
  @under_way.swap_remove(number)
  match outcome {
    :saved => if @doubted_through is some(last) and number > last { @doubted_through = none }
    :no_effect => {}
    :unknown => @doubted_through = @latest
  }

  attempt_ended.wake_all()
}

fn Ledger.latest_number(self) -> Int { @latest }

fn Ledger.have_ended(self, through: Int) -> Bool { @under_way.all(number => number > through) }

fn Ledger.is_any_in_doubt(self) -> Bool { @doubted_through is not none }

// If its connection is stopped while it waits for the disk, nobody learns how it ended.
unique type Attempt { number: Int } cleanup Attempts.end(number, :unknown)
