// The time that a player has for one push.

pub table Pace | limit: Duration | words: Str {
  quick        | 10m             | "10 minutes"
  slow         | 24h             | "24 hours"
}

// Friends, who meet by a password, can play slowly.
pub fn pace_for(password: Str) -> Pace {
  if password.is_empty() { :quick } else { :slow }
}

const warning_time = 1m

// Each turn gets a new one, so no time is carried over.
pub data TurnClock { pace: Pace, started: MonotonicTime, has_warned: Bool = false }

pub type Alarm = warning | out_of_time

pub fn TurnClock.time_to_alarm(self, now: MonotonicTime) -> Duration {
  @time_left(now) - if @has_warned { 0s } else { warning_time }
}

// Returns the alarm that's due, if any. The warning is only given once.
pub fn TurnClock.ring(edit self, now: MonotonicTime) -> Alarm? {
  if @time_to_alarm(now) > 0s { return none }
  if @time_left(now) <= 0s { return :out_of_time }
  @has_warned = true
  :warning
}

fn TurnClock.time_left(self, now: MonotonicTime) -> Duration { @pace.limit - (now - @started) }
