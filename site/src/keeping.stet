// Keeps the city in the browser.
import storage
import ./rules/city { City }
import ./rules/founding
import ./rules/layout { Layout }
import ./turns

// A tab takes up what another has saved, or its own next save would undo that.
var is_behind = false

// Which of its turns this tab was on when it last looked at the save.
var turn = 0

live saved = storage.slot(
  "layout",
  Layout { ..Layout.of(founding.freshly_dug()), life: none },
  from_text: layout.from_text,
  on.outside_change: @is_behind = true,
)

pub fn open() -> City { @saved.value.open() }

// The city, if another tab has saved it since this one last did.
pub fn newer_city() -> City? {
  // A tab that's been frozen isn't told of the saves that it missed.
  if replace(edit @turn, turns.count) != turns.count { @saved.read_again() }
  if replace(edit @is_behind, false) { open() } else { none }
}

pub fn save(city: City) { @saved.set(Layout.of(city)) }
