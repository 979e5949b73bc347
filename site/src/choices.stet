// What the player has chosen: the tool, the lens, the pace, and whether to read the Guide.
import json { Json }
import storage
import ./rules/works { Tool }
import ./scene/haze { Lens }

pub table Pace | times: F64 {
  paused       | 0.0
  usual        | 1.0
  quick        | 4.0
}

Pace is Json

pub var tool = Tool.dig
pub var lens = Lens.plain
pub var shows_guide = false

// The pace is saved, so that a city that's been paused opens paused, in any tab.
live saved_pace = storage.slot("pace", Pace.usual, shows_notice: false)

pub live pace = @saved_pace.value

// The Guide stops the clock, and leaves the chosen pace as it is.
pub live clock_pace = if @shows_guide { Pace.paused } else { @pace }

pub fn choose_tool(chosen: Tool) { @tool = chosen }
pub fn choose_lens(chosen: Lens) { @lens = chosen }
pub fn choose_pace(chosen: Pace) { @saved_pace.set(chosen) }
pub fn show_guide(is_shown: Bool) { @shows_guide = is_shown }
