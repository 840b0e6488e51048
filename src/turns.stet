// Busy roasters take turns with each other, so that together they get no more of the broker's time
// than one subscriber does. Otherwise it would take markers faster than it could pass them on.
import semaphore { Semaphore }
import tasks
import server/listener { EndReason }

pub shared port Turns = Semaphore

const turn_weight = 32 << 10  // A turn ends once its messages count for this much.

// One connection's turn.
pub type Turn { sent_weight: Int = 0 }

pub fn Turn.new() -> Turn { Turn {} }

pub fn Turn.spend(edit self, weight: Int) { @sent_weight += weight }

pub fn Turn.is_spent(self) -> Bool { @sent_weight >= turn_weight }

// The permit is held only while the other tasks run once, so no client's socket can hold it up.
pub fn Turn.wait_for_next(edit self) {
  _ = semaphore.with_permit(Turns, forever, () => tasks.sleep(0s)) catch _ {
    fail EndReason.draining
  }

  @sent_weight = 0
}
