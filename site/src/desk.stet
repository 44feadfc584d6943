// The page's state: the recording that's open, how it's analyzed, and what is being looked at.
import ./rules/days
import ./rules/sessions
import ./rules/settings { Settings }
import ./simulation/lane

pub var title = "Simulated day 1"
pub var entries = lane.simulate_day(1).entries
pub var tuning = Settings {}
pub var extra_wait = 1000

pub var session_index = 0

live recorded = sessions.split(@entries)
pub live day = days.analyze(@recorded, @tuning)
pub live trace = @day.traces[@session_index]

pub fn show_session(index: Int) {
  if 0 <= index < @recorded.size { @session_index = index }
}
