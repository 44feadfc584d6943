// A whole recording, analyzed, and the figures that sum it up.
import ./sessions { Session }
import ./settings { Settings }
import ./tracing { Trace }
import ./units { Millis }
import ./verdicts { Cause, Verdict }

// One call for an attendant. `index` is its position among the day's calls.
pub data Call { key index: Int, session: Int, verdict: Verdict }

pub data Day { traces: List<Trace>, calls: List<Call> }

// What would become of a call if the lane waited longer.
pub table Outcome | label: Str {
  avoided         | "Avoided by waiting"
  needless        | "Needless, not avoided"
  unexplained     | "Not explained"
}

pub fn analyze(recorded: [Session], settings: Settings) -> Day {
  traces = recorded.map(session => Trace(session, settings))
  var calls = List<Call>()
  for session, trace in traces {
    for at in trace.session.alarms {
      calls.push(Call { index: calls.size, session, verdict: verdicts.judge(trace, at) })
    }
  }

  Day { traces, calls }
}

pub fn Call.outcome(self, extra_wait: Millis) -> Outcome {
  if @verdict.waiting is :helps(needed) and needed <= extra_wait { return :avoided }
  if @verdict.cause.is_needless { :needless } else { :unexplained }
}

pub fn Day.count(self, outcome: Outcome, extra_wait: Millis) -> Int {
  @calls.count(call => call.outcome(extra_wait) == outcome)
}

pub fn Day.needless_count(self) -> Int { @calls.count(call => call.verdict.cause.is_needless) }

pub fn Day.calls_in(self, session: Int) -> List<Call> {
  @calls.filter(call => call.session == session)
}

// The positions of the sessions, under the start of the hour in which each began.
pub fn Day.sessions_by_hour(self) -> Map<Millis, List<Int>> {
  var hours = Map<Millis, List<Int>>()
  for index, trace in @traces {
    hours.get_or_insert(trace.session.from / units.hour * units.hour, []).push(index)
  }

  hours
}

pub data CauseGroup { key cause: Cause, calls: List<Call> }

// The commonest cause comes first, and those with no calls are left out.
pub fn Day.calls_by_cause(self) -> List<CauseGroup> {
  var groups = List<CauseGroup>()
  for cause in Cause.all {
    calls = @calls.filter(call => call.verdict.cause == cause)
    if not calls.is_empty() { groups.push(CauseGroup { cause, calls }) }
  }

  groups.sorted_by(group => -group.calls.size)
}
