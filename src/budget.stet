// The memory that weighing may still use.

pub data OverBudget {}

// No other module's code can read what's left. So a limit can stop the weighing, but can't steer it
// to another result.
pub type Budget { bytes: Size }

pub fn Budget.new(bytes: Size) -> Budget {
  claim result.left() == bytes

  Budget { bytes }
}

// Pays for some things of one size. Call it before making them, so that a refusal comes in time.
pub fn Budget.spend(edit self, count: Int, bytes_each: Int) fails OverBudget {
  require count >= 0, bytes_each >= 0
  claim fails == (count * bytes_each > (old self).left())
  claim if succeeds { @left() == (old self).left() - count * bytes_each }

  bytes = i128(count) * i128(bytes_each)
  if bytes > @bytes { fail OverBudget {} }
  @bytes -= Int(bytes)
}

pub spec fn Budget.left(self) -> Int { @bytes }

// Whether some work cost no more than these bytes, or else was refused for lack of them.
pub spec fn Budget.paid_at_most(self, before: Budget, bytes: Int, has_succeeded: Bool) -> Bool {
  if has_succeeded { before.left() - bytes <= @left() } else { before.left() < bytes }
}
