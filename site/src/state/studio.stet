// The plan that's being worked on, and the day of it that's showing.
import ../rules/example { example_plan }
import ../rules/plan { Day, day_count }
import ../rules/survey { survey }

pub var plan = example_plan()
pub var day: Day = 3

pub live ceremony = @plan.ceremonies[@day]
pub live today = survey(@plan, @day)
pub live surveys = List.filled_by(day_count, each => survey(@plan, each))

pub fn show_day(chosen: Day) { @day = chosen }
