// Keeps the city in the browser: when this tab saves it, and when it takes up another tab's. The
// world is held here, so that nothing can change it without being noted for the next save.
import storage
import ./choices
import ./controls
import ./rules/founding
import ./rules/layout { Layout }
import ./rules/news { Event }
import ./turns
import ./world { World }

live saved = storage.slot(
  "layout",
  Layout { ..Layout.of(founding.freshly_dug()), life: none },
  from_text: layout.from_text,
  on.outside_change: @is_behind = true,
)

pub var world = World(@saved.value.open())

// ## Changing the world

// What has happened since the last save.
data Unsaved { seconds_of_play: F64 = 0.0, has_work: Bool = false }

var unsaved = Unsaved {}

pub fn advance(seconds: F64, pace: F64) -> List<Event> {
  if pace > 0.0 { @unsaved.seconds_of_play += seconds }
  @world.advance(seconds, pace)
}

// The player's work makes it this tab's turn, and is always done on the latest city.
pub fn change(work: fn(edit World)) {
  turns.take_turn()
  catch_up()
  work(edit @world)
  @unsaved.has_work = true
}

// ## Taking up another tab's city

// Whether another tab has saved since this one last saved or caught up.
var is_behind = false

// Which of its turns this tab last caught up in.
var turn = 0

// Brings the world up to the latest city, unless this tab turns out to be waiting. It comes before
// each frame, each piece of work and each save, or that save would undo another tab's.
pub fn catch_up() {
  turns.look_for_runner()
  if turns.is_waiting { return }

  if @turn != turns.count {
    @turn = turns.count

    // Work is forgotten even if the other tab saved nothing, so that it never depends on that.
    @world.game.forget()

    // A tab that's been frozen isn't told of the saves that it missed.
    @saved.read_again()
  }

  if @is_behind {
    @is_behind = false
    (@world, @unsaved) = (World(@saved.value.open()), Unsaved {})
  }
}

// ## Saving

// A save takes a few milliseconds, so it waits for a second of play, or for a drag to end.
live is_save_due = @unsaved.seconds_of_play >= 1.0
  or (@unsaved.seconds_of_play > 0.0 and choices.clock_pace == :paused)
  or (@unsaved.has_work and not controls.is_pressed)

task save_when_due {
  loop {
    await until @is_save_due and not turns.is_waiting
    save()
  }
}

task save_on_leaving {
  loop {
    await Window.wait_for(["blur", "visibilitychange", "pagehide"])
    save()
  }
}

// No tab saves its city over that of the one whose turn it is.
fn save() {
  catch_up()
  if turns.is_waiting or @unsaved == Unsaved {} { return }
  @saved.set(Layout.of(@world.game.city))
  @unsaved = Unsaved {}
}
