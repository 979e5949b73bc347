// Which tab runs the city. It's the one that was last opened or used, which writes its name where
// the others can see it. keeping.stet has what that means for the save.
import page
import storage

const key = "runner"

pub var is_waiting = false

// How many times this tab has taken its turn back.
pub var count = 0

// The name that was there when this tab last took its turn. That's another tab's or none if the
// browser wouldn't store ours, and play goes on even so.
var runner = sign()

live others = storage.watch(key, on.outside_change: look_for_runner())

fn sign() -> Text? {
  _ = Storage.set(:local, key, page.uuid())
  Storage.get(:local, key)
}

// Starts this tab waiting if another has signed since. A tab has to look for itself, since one
// that's been frozen isn't told what it missed.
pub fn look_for_runner() {
  if Storage.get(:local, key) is some(name) and name != @runner { @is_waiting = true }
}

pub fn take_turn() {
  look_for_runner()
  if not @is_waiting { return }
  @runner = sign()
  @is_waiting = false
  @count += 1
}

task hear_use {
  loop {
    _ = await Window.wait_for_input(false)
    take_turn()
  }
}

pub view WaitingNotice() {
  if @is_waiting {
    <div class="waiting" role="status">
      <p>"This tab is waiting, since the city was last used in another."</p>
      <button class="primary" on.click={take_turn()}>"Play here"</button>
    </div>
  }
}
