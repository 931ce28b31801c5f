// The figures that a screen shows, for one ward or added up over several.

pub data Counts {
  issued: Int = 0,
  received: Int = 0,
  passed: Int = 0,
  used: Int = 0,
  set_aside: Int = 0,
  returned: Int = 0,
  outstanding: Int = 0,
  offered: Int = 0,    // The part of `outstanding` that's waiting for another ward's answer.
  unmatched: Int = 0,  // Found, and in none of the other figures until they're matched.
}

// How many units there are to account for, including those that have been.
pub fn Counts.total(self) -> Int { @issued + @received - @passed }

// How many units a ward can still report as used, set aside or passed on.
pub fn Counts.unreported(self) -> Int { @outstanding - @offered }

// Whether every unit has been used or is back in the storeroom, and no found one is unmatched.
pub fn Counts.is_settled(self) -> Bool { @outstanding == 0 and @set_aside == 0 and @unmatched == 0 }

// Whether a ward has had nothing to do with the batch, or all that it had was taken back.
pub fn Counts.is_empty(self) -> Bool { @issued == 0 and @received == 0 and @unmatched == 0 }

pub fn add_up(parts: [Counts]) -> Counts {
  Counts {
    issued: parts.sum(it => it.issued),
    received: parts.sum(it => it.received),
    passed: parts.sum(it => it.passed),
    used: parts.sum(it => it.used),
    set_aside: parts.sum(it => it.set_aside),
    returned: parts.sum(it => it.returned),
    outstanding: parts.sum(it => it.outstanding),
    offered: parts.sum(it => it.offered),
    unmatched: parts.sum(it => it.unmatched),
  }
}
