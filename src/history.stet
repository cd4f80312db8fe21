// The terms in which the interlock's claims are stated. They look only at what was done to the
// console and what it said, and know nothing of the interlock's phases.
import ./hold { Move }
import ./interlock { Account, Order, Reply }

pub type Entry = ordered(Order) | heard(Reply) | reset

pub type Arm = gone | maybe_moving | told_to_stop | still

// Whether the console has been given a start that it may not have got to yet.
pub spec fn is_start_pending(history: [Entry]) -> Bool {
  last = history.last() else return false
  match last {
    :ordered(:start(_)) => true
    :heard(:moving(_) | :refused | :ended) => false
    else => is_start_pending(history[..history.size - 1])
  }
}

// The arm is known to be still only if it was told to stop, then said that it had with no start
// pending, and hasn't been started, been reset or reported any motion since.
pub spec fn arm_after(history: [Entry]) -> Arm {
  last = history.last() else return :gone
  before = arm_after(history[..history.size - 1])
  match last {
    :ordered(:launch) | :ordered(:start(_)) => :maybe_moving
    :ordered(:stop(_) | :interrupt) => :told_to_stop  // The stop is typed after the interrupt key.
    :heard(:stopped) if before is :told_to_stop and not is_start_pending(history) => :still
    :heard(:moving(_)) | :reset if before is :still => :maybe_moving
    :heard(:ended) => :gone
    else => before
  }
}

// How often the console has reported motion while the arm should have been at rest, since the last
// start or reset.
pub spec fn motions_at_rest_in(history: [Entry]) -> Int {
  claim result >= 0

  last = history.last() else return 0
  before = history[..history.size - 1]
  match last {
    :ordered(:start(_)) | :reset => 0
    :heard(:moving(_)) if arm_after(before) is :still => motions_at_rest_in(before) + 1
    else => motions_at_rest_in(before)
  }
}

// Whether a stop has gone unacknowledged since the last reset. Either its time ran out, which the
// interrupt key marks, or the console went away before the arm was known to be still.
pub spec fn is_reset_owed(history: [Entry]) -> Bool {
  last = history.last() else return false
  before = history[..history.size - 1]
  match last {
    :ordered(:interrupt) => true
    :heard(:disconnected | :ended) if arm_after(before) is :maybe_moving | :told_to_stop => true
    :reset => false
    else => is_reset_owed(before)
  }
}

// The movements that have been started, in order.
pub spec fn starts_in(history: [Entry]) -> [Move] {
  last = history.last() else return []
  before = starts_in(history[..history.size - 1])
  if last is :ordered(:start(move)) { before + [move] } else { before }
}

// Whether the last movement was started on the latest console.
pub spec fn has_console_moved(history: [Entry]) -> Bool {
  last = history.last() else return false
  match last {
    :ordered(:start(_)) => true
    :ordered(:launch) => false
    else => has_console_moved(history[..history.size - 1])
  }
}

// Whether the console's first answer to the last start was that the arm had set off that way.
pub spec fn was_start_acknowledged(history: [Entry]) -> Bool {
  last = history.last() else return false
  before = history[..history.size - 1]
  match last {
    :ordered(:start(_)) => false
    :heard(:moving(move)) if is_start_pending(before) => starts_in(before).last() == move
    else => was_start_acknowledged(before)
  }
}

// Whether the last movement's console is still there, and has yet to confirm any stop since its
// start.
pub spec fn is_unconfirmed(history: [Entry]) -> Bool {
  last = history.last() else return false
  last is :ordered(:start(_))
    or (is_unconfirmed(history[..history.size - 1]) and arm_after(history) is not :still | :gone)
}

// All that the console said between the last start and that confirmation.
pub spec fn replies_to_start(history: [Entry]) -> [Reply] {
  last = history.last() else return []
  before = history[..history.size - 1]
  match last {
    :ordered(:start(_)) => []
    :heard(reply) if is_unconfirmed(before) => replies_to_start(before) + [reply]
    else => replies_to_start(before)
  }
}

// Whether the account has those replies, and no others.
pub spec fn is_true_account(account: Account, history: [Entry]) -> Bool {
  replies = replies_to_start(history)
  move = starts_in(history).last()
  account.was_refused == replies.has(:refused)
    and account.has_moved == replies.any(reply => reply is :moving(_))
    and account.went_wrong_way == replies.any(reply => reply is :moving(way) and move != way)
}
