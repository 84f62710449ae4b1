// Which dates are school days, and which number in the cycle each one has.
import time { Date }
import ../share/terms { CycleLength }

pub data Calendar { first_day: Date, last_day: Date, cycle_length: CycleLength }
