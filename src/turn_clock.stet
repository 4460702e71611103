// The time that a player has for one push.

pub table Pace | limit: Duration | words: Str {
  quick        | 10m             | "10 minutes"
  slow         | 24h             | "24 hours"
}

// Friends, who meet by a word, can play slowly.
pub fn pace_for(word: Str) -> Pace {
  if word.is_empty() { :quick } else { :slow }
}

const warning_time = 1m

// Each turn gets a new one, so no time is carried over.
pub data TurnClock { pace: Pace, started: MonotonicTime, has_warned: Bool = false }

pub type Alarm = warning | out_of_time

pub fn TurnClock.time_to_alarm(self, now: MonotonicTime) -> Duration {
  // Whoever sleeps for this long doesn't sleep past the limit.
  claim @is_out_of_time(now) or result <= @allowance() - (now - @started)
  claim if @is_out_of_time(now) { result <= 0s }

  @time_left(now) - if @has_warned { 0s } else { warning_time }
}

// Returns the alarm that's due, if any.
pub fn TurnClock.ring(edit self, now: MonotonicTime) -> Alarm? {
  claim (result == :out_of_time) == @is_out_of_time(now)

  // The warning comes in the last minute, and only once.
  claim (result == :warning)
    == (not old @has_warned and @allowance() - 1m <= now - @started < @allowance())
  claim self == TurnClock { ..old self, has_warned: old @has_warned or result == :warning }

  if @time_to_alarm(now) > 0s { return none }
  if @time_left(now) <= 0s { return :out_of_time }
  @has_warned = true
  :warning
}

fn TurnClock.time_left(self, now: MonotonicTime) -> Duration { @pace.limit - (now - @started) }

spec fn TurnClock.allowance(self) -> Duration {
  if @pace is :quick { 10m } else { 24h }
}

pub spec fn TurnClock.is_out_of_time(self, now: MonotonicTime) -> Bool {
  now - @started >= @allowance()
}
