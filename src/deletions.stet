// Lets an outlook that's being issued make deletions of runs wait. Otherwise a long series of them
// could keep it from ever being saved. No rule about the stored data depends on this.
import error
import server/slots

// A deletion takes one share, so they don't wait for each other, and a pause takes them all.
const all_shares = 1 << 20

pub fn unless_paused<R>(delete: fn() -> R fails error.Error) -> R { with_shares(1, delete) }

// Runs `work` once the deletions that have begun are over, and starts no more until it returns.
pub fn pause_during<R>(work: fn() -> R fails error.Error) -> R { with_shares(all_shares, work) }

fn with_shares<R>(shares: Size, work: fn() -> R fails error.Error) -> R {
  slots.run_when_free_by_size("deletions", shares, all_shares, 1m, work) else fail busy()
}

pub fn busy() -> error.Error {
  error.new(429, "Runs are being deleted while an outlook is issued. Try again soon.", code: "busy")
}
