// The range of days that questions and proposals are about.
import error
import time
import ./clock { WorkDate }

const max_days = 31

pub fn check_range(first: WorkDate, last: WorkDate) {
  if not (0 <= time.days_between(first, last) < max_days) {
    fail error.bad_request("ask about 1 to {max_days} days", code: "bad_range")
  }
}
