// The page's state: the recording that's open, how it's analyzed, and what is being looked at.
import browser
import ./camera
import ./rules/days
import ./rules/recording { Entry }
import ./rules/sessions
import ./rules/settings { Settings }
import ./simulation/lane

pub var title = "Simulated day 1"
var days_simulated = 1
var entries = lane.simulate_day(1).entries
pub var tuning = Settings {}
pub var extra_wait = 1000

pub var session_index = 0

live recorded = sessions.split(@entries)
pub live day = days.analyze(@recorded, @tuning)
pub live trace = @day.traces[@session_index]

// Returns false, and keeps the old recording, if the new one has nothing to trace.
pub fn open(name: Str, opened: [Entry]) -> Bool {
  if sessions.split(opened).all(session => session.readings.is_empty()) { return false }

  @title = name
  @entries = opened
  show_session(0)
  true
}

pub fn simulate_another() {
  @days_simulated += 1
  _ = open("Simulated day {@days_simulated}", lane.simulate_day(@days_simulated).entries)
}

pub fn download() {
  Files.download(File([recording.write(@entries)], "lane-recording.csv"))
}

pub fn show_session(index: Int) {
  if not (0 <= index < @recorded.size) { return }

  @session_index = index
  camera.reset()
}
