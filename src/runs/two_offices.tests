// Two offices whose shifts overlap from 12:00 to 16:00, for short tests of cases that move.
import ./run { Run }

const offices = """
  office lisbon
    reviewer ana speaks en knows privacy works 08:00-16:00
  office tokyo
    reviewer ken speaks en,ja knows privacy works 12:00-20:00

  """

pub const one_check = "app maps\ncheck policy language en specialty privacy covers sdk takes 1h\n"

// Returns the trace of `maps`, without the margin or the lines under a decision.
pub fn trace(scenario_text: Str) -> Text {
  text = Run(offices + scenario_text).printout_of("maps")
  text.lines()
    .filter_map(line => line.strip_prefix("  day 1 ") else line.strip_prefix("  day "))
    .join("\n")
}
