// The page's state: the recording that's open, how it's analyzed, and what is being looked at.
import browser
import storage
import ./camera
import ./drawing/spans
import ./rules/days { Call }
import ./rules/recording { Recording }
import ./rules/sessions
import ./rules/settings { Settings }
import ./rules/units { Millis }
import ./simulation/lane

pub var title = "Simulated day 1"
var days_simulated = 1
var entries: Recording = lane.simulate_day(1).entries
pub var extra_wait = 1000

// A setting can join or part calls, so the chosen one is remembered by its time and not its number.
var chosen_at: Millis? = none

live saved = storage.slot("settings", Settings {})
pub live tuning = @saved.value

// A weight that's timed to the second holds for a whole one, even if the scale was moving.
live has_whole_seconds = recording.weighs_on_whole_seconds(@entries)
pub live may_look_settled = @has_whole_seconds and @tuning.hold <= units.second

live recorded = sessions.split(@entries)
pub live day = days.analyze(@recorded, @tuning)

// A recording opens at the session that has the most calls, and stays there if a setting changes
// which that is.
pub var session_index = @day.busiest_session()
pub live trace = @day.traces[@session_index]

pub live chosen_call: Call? = if @chosen_at is some(at) {
  @day.call_at(@session_index, at)
} else {
  none
}

live chosen_index = @chosen_call?.index
live calls_before = @day.calls.count(call => call.session < @session_index)
pub live previous_call = (@chosen_index else @calls_before) - 1
pub live next_call = if @chosen_index is some(index) { index + 1 } else { @calls_before }

// Returns false, and keeps the old recording, if the new one has nothing to trace.
pub fn open(name: Str, opened: Recording) -> Bool {
  if sessions.split(opened).all(session => session.readings.is_empty()) { return false }

  @title = name
  @entries = opened
  (@session_index, @chosen_at) = (@day.busiest_session(), none)
  camera.reset()
  true
}

pub fn simulate_another() {
  @days_simulated += 1
  _ = open("Simulated day {@days_simulated}", lane.simulate_day(@days_simulated).entries)
}

pub fn download() {
  Files.download(File([recording.write(@entries)], "lane-recording.csv"))
}

pub fn tune(chosen: Settings) { @saved.set(chosen) }

pub fn set_extra_wait(wait: Int) { @extra_wait = wait }

pub fn show_session(index: Int) {
  if not (0 <= index < @recorded.size) { return }

  (@session_index, @chosen_at) = (index, none)
  camera.reset()
}

pub fn has_call(index: Int) -> Bool { 0 <= index < @day.calls.size }

pub fn show_call(index: Int) {
  if not has_call(index) { return }

  call = @day.calls[index]
  if call.session != @session_index { show_session(call.session) }
  @chosen_at = call.verdict.at
  camera.glide_to(spans.around_alarm(@trace, call.verdict))
  Window.scroll_into_view("session")
}

// After the last of these calls, this goes round to the first.
pub fn show_next_of(calls: [Call]) {
  next =
    calls.first_where(call => call.index > (@chosen_index else -1)) else calls.first() else return
  show_call(next.index)
}

pub fn show_step(index: Int) {
  @chosen_at = none
  camera.glide_to(spans.around_step(@trace, index))
  Window.scroll_into_view("session")
}

pub fn show_whole_session() {
  @chosen_at = none
  camera.glide_to(camera.whole)
}
