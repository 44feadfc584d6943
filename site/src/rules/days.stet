// A whole recording, analyzed, and the figures that sum it up.
import ./sessions { Session }
import ./settings { Settings }
import ./tracing { Trace }
import ./units { Millis }
import ./verdicts { Cause, Verdict }

// An alarm that comes this soon after another is a repeat. It's a guess, since no recording says.
const longest_repeat_gap = 3 * units.second

// One call for an attendant. `index` is its position among the day's calls. The verdict is that of
// its first alarm, and `repeats` has the times of the others.
pub data Call { key index: Int, session: Int, verdict: Verdict, repeats: List<Millis> = [] }

pub type Day { pub readonly traces: List<Trace>, pub readonly calls: List<Call> }
  // Every alarm belongs to exactly one call, and no call spans two sessions.
  claim @calls.flat_map(alarms_of) == alarms_before(@traces, @traces.size)
  // Calls are numbered without gaps, and each is judged on the trace of its own session.
  claim every index, call in @calls { call.index == index and is_judged(@traces, call) }
  // An alarm joins the call before it just when it's a repeat.
  claim every call in @calls { is_chain(call) }
  claim every next in 1..@calls.size { are_apart(@calls[next - 1], @calls[next]) }
  // No alarm at an unexplained change is waved away, whether it's a call's first or a repeat.
  claim every call in @calls {
    if call.verdict.cause.is_needless { hides_nothing(@traces[call.session], call) }
  }
  // Only a needless call can be avoided, and only by some wait.
  claim every call in @calls {
    if call.verdict.waiting is :helps(needed) { needed > 0 and call.verdict.cause.is_needless }
  }

// What would become of a call if the lane waited longer.
pub table Outcome | label: Str {
  avoided         | "Avoided by waiting"
  needless        | "Needless, not avoided"
  unexplained     | "Not explained"
}

pub fn analyze(recorded: [Session], settings: Settings) -> Day {
  claim result.traces.size == recorded.size
  claim every at, trace in result.traces {
    trace.session == recorded[at] and trace.evidence.settings == settings
  }

  traces = recorded.map(session => Trace(session, settings))
  var calls = List<Call>()
  for session, trace in traces {
    invariant if calls.last() is some(call) { call.session < session }

    for done, at in trace.session.alarms {
      invariant every call in calls {
        if call.verdict.cause.is_needless {
          0 <= call.session < traces.size and hides_nothing(traces[call.session], call)
        }
      }

      invariant calls.flat_map(alarms_of)
        == alarms_before(traces, session) + numbered(session, trace.session.alarms[..done])

      // The latest call ends with the alarm before this one, unless it's an earlier session's.
      invariant if calls.last() is some(call) {
        call.session < session
          or (call.session == session
            and done > 0
            and last_alarm(call) == trace.session.alarms[done - 1])
      }

      verdict = verdicts.judge(trace, at)
      if calls.last() is some(call) and call.is_repeated_by(session, verdict) {
        spec before = calls
        calls[calls.size - 1].repeats.push(at)
        proof repeat_comes_last(before, calls, at)
      } else {
        calls.push(Call { index: calls.size, session, verdict })
      }
    }
  }

  Day { traces, calls }
}

pub fn Call.alarms(self) -> List<Millis> { [@verdict.at] + @repeats }

// An alarm at an unexplained change never joins a needless call, where it would look needless too.
fn Call.is_repeated_by(self, session: Int, alarm: Verdict) -> Bool {
  if @verdict.cause.is_needless and alarm.cause is :unexplained { return false }
  session == @session and alarm.at - (@repeats.last() else @verdict.at) <= longest_repeat_gap
}

pub fn Call.outcome(self, extra_wait: Millis) -> Outcome {
  if @verdict.waiting is :helps(needed) and needed <= extra_wait { return :avoided }
  if @verdict.cause.is_needless { :needless } else { :unexplained }
}

pub fn Day.count(self, outcome: Outcome, extra_wait: Millis) -> Int {
  spec avoided = @calls.count(call => is_avoided(call, extra_wait))
  spec needless = @calls.count(call => call.verdict.cause.is_needless)
  claim match outcome {
    :avoided => result == avoided
    :needless => result == needless - avoided
    :unexplained => result == @calls.size - needless
  }

  @calls.count(call => call.outcome(extra_wait) == outcome)
}

pub fn Day.needless_count(self) -> Int {
  claim result == @calls.count(
    call => @traces.get(call.session) is some(trace)
      and verdicts.looks_needless(trace, call.verdict.at)
  )

  @calls.count(call => call.verdict.cause.is_needless)
}

pub fn Day.calls_in(self, session: Int) -> List<Call> {
  @calls.filter(call => call.session == session)
}

// The call that an alarm belongs to.
pub fn Day.call_at(self, session: Int, alarm: Millis) -> Call? {
  @calls.first_where(call => call.session == session and call.alarms().has(alarm))
}

// The position of the first session that has the most calls.
pub fn Day.busiest_session(self) -> Int {
  var counts = List.filled(@traces.size, 0), best = 0
  for call in @calls {
    counts[call.session] += 1
    if counts[call.session] > counts[best] { best = call.session }
  }

  best
}

// The positions of the sessions, under the start of the hour in which each began.
pub fn Day.sessions_by_hour(self) -> Map<Millis, List<Int>> {
  var hours = Map<Millis, List<Int>>()
  for index, trace in @traces {
    hours.get_or_insert(trace.session.from / units.hour * units.hour, []).push(index)
  }

  hours
}

pub data CauseGroup { key cause: Cause, calls: List<Call> }

// The commonest cause comes first, and those with no calls are left out.
pub fn Day.calls_by_cause(self) -> List<CauseGroup> {
  var groups = List<CauseGroup>()
  for cause in Cause.all {
    calls = @calls.filter(call => call.verdict.cause == cause)
    if not calls.is_empty() { groups.push(CauseGroup { cause, calls }) }
  }

  groups.sorted_by(group => -group.calls.size)
}

// The rest of this file states the rules for the prover.

// An alarm is known by its session's position and its time.
spec fn alarms_of(call: Call) -> [(Int, Millis)] {
  numbered(call.session, [call.verdict.at] + call.repeats)
}

spec fn last_alarm(call: Call) -> Millis { call.repeats.last() else call.verdict.at }

spec fn numbered(session: Int, alarms: [Millis]) -> [(Int, Millis)] {
  alarms.map(at => (session, at))
}

spec fn alarms_before(traces: [Trace], session: Int) -> [(Int, Millis)] {
  previous = traces.get(session - 1) else return []
  alarms_before(traces, session - 1) + numbered(session - 1, previous.session.alarms)
}

spec fn is_judged(traces: [Trace], call: Call) -> Bool {
  traces.get(call.session) is some(trace)
    and trace.session.alarms.has(call.verdict.at)
    and verdicts.has_right_cause(trace, call.verdict)
    and verdicts.has_right_wait(trace, call.verdict)
}

// Whether each repeat comes at most three seconds after the alarm before it.
spec fn is_chain(call: Call) -> Bool {
  every index, at in call.repeats {
    previous = if index == 0 { call.verdict.at } else { call.repeats[index - 1] }
    previous <= at <= previous + 3000
  }
}

// Whether a call has a reason not to be part of the one before it.
spec fn are_apart(earlier: Call, later: Call) -> Bool {
  earlier.session != later.session
    or later.verdict.at > last_alarm(earlier) + 3000
    or (earlier.verdict.cause.is_needless and later.verdict.cause is :unexplained)
}

spec fn hides_nothing(trace: Trace, call: Call) -> Bool {
  not verdicts.follows_unexplained(trace, call.verdict.at)
    and every at in call.repeats { not verdicts.follows_unexplained(trace, at) }
}

spec fn is_avoided(call: Call, extra_wait: Millis) -> Bool {
  call.verdict.waiting is :helps(needed) and needed <= extra_wait
}

// A repeat of the latest call comes after every alarm so far.
proof fn repeat_comes_last(before: [Call], after: [Call], at: Millis) {
  spec last = before.size - 1

  require last >= 0 and after.size == before.size and after[..last] == before[..last]
  require after[last].session == before[last].session
  require after[last].verdict.at == before[last].verdict.at
  require after[last].repeats == before[last].repeats + [at]

  claim after.flat_map(alarms_of) == before.flat_map(alarms_of) + [(before[last].session, at)]

  prove before == before[..last] + [before[last]]
  prove after == before[..last] + [after[last]]
}

// The headline can't oversell waiting. A wait of zero avoids nothing, and a longer one never avoids
// fewer calls, nor more than look needless.
pub proof fn waiting_is_not_oversold(day: Day, shorter: Millis, longer: Millis) {
  require shorter <= longer
  claim day.count(:avoided, 0) == 0
  claim day.count(:avoided, shorter) <= day.count(:avoided, longer) <= day.needless_count()
}
