// The words that lie over the picture.
import icons { Icon }
import widgets/dialog { Dialog }
import widgets/shortcuts
import ./choices
import ./controls
import ./report { Entry, Report }
import ./rules/chambers { stale_limit_percent }
import ./rules/city { families_per_kitchen, families_per_stable }
import ./rules/founding { Start }
import ./rules/game { most_pieces }
import ./rules/raids { families_worth_raiding, minutes_per_step }
import ./toolbar

pub view Readings(report: Report) {
  <header class="readings">
    <h1>{report.standing}</h1>
    <p class="time">{report.time}</p>
    for k, words in report.raid key k { <p class="raid">{words}</p> }
    if report.record is some(words) { <p class="record">{words}</p> }
  </header>
  <button class="open-guide" on.click={choices.show_guide(true)}>
    <Icon name={icons.book_open}/>"Guide"
  </button>
  if choices.shows_guide {
    <Guide books={report.books} on.close={choices.show_guide(false)}/>
  }
  <div class="notes">
    if report.aimed_at is some(words) { <p class="aimed-at">{words}</p> }
    <p class="advice">{report.advice}</p>
  </div>
}

view Guide(books: [Entry], on.close) {
  action start_over(start: Start) {
    skip if running

    is_sure = await dialog.confirm(
      "Give up this city?",
      detail: "All that you've built will be lost.",
      accept: "Start over",
      decline: "Keep my city",
      is_destructive: true,
    )
    if not is_sure { return }
    controls.start_over(start)
    on.close()
  }

  <Dialog class="guide" aria-label="Guide" on.close={on.close()}>
    <header>
      <h2>"Air for an Underground City"</h2>
      <button class="primary" on.click={on.close()}>"Close"</button>
    </header>
    <Lessons/>
    <h3>"Raids"</h3>
    <RaidLessons/>
    <h3>"Every unit of air so far"</h3>
    <dl class="books">
      for entry in books {
        <div><dt>{entry.label}</dt><dd>{entry.units.with_commas()}</dd></div>
      }
    </dl>
    <details>
      <summary>"Keys"</summary>
      <p>"The wheel, a pinch, + and - zoom. The arrows and the right button move the view."</p>
      <shortcuts.Sheet commands={toolbar.commands}/>
    </details>
    <footer>
      <button on.click={start_over(:village)}>"Start over with the village"</button>
      <button on.click={start_over(:bare_hill)}>"Start over with a bare hill"</button>
    </footer>
  </Dialog>
}

view Lessons() {
  <ul>
    <li>
      "A family moves into a home once its air has been good for a whole day and night, and leaves "
      "the minute that more than {stale_limit_percent}% of it is stale. The dial under a home "
      "counts the hours. A newcomer also needs a way in, and bread and milk to spare."
    </li>
    <li>
      "A kitchen feeds {families_per_kitchen} families and a stable {families_per_stable}, along "
      "any open way, above or below ground. Rock and closed doors cut them off. Those who came "
      "first are fed first, and a family that lacks bread or milk for a whole day and night leaves."
    </li>
    <li>
      "At least half of a chamber's roof, the row just above it, must be rock. You can't carve "
      "one with less, and Dig leaves any block that a roof needs."
    </li>
    <li>
      "A new cave is empty, and takes its air from those beside it. A family also leaves if its "
      "home is less than half full, so dig a large hall a little at a time."
    </li>
    <li>
      "Air needs a way in and another way out. Warm air rises, so a lamp or an oven at the foot of "
      "a shaft draws air through all that leads to it."
    </li>
    <li>
      "On a cold night the caves are warmer than the sky, and breathe out by their highest mouths. "
      "On a hot day they're cooler, and the draft may turn around."
    </li>
    <li>"Press a stone door to roll it. Closing a short cut sends air the long way."</li>
    <li>
      "Undo, or Z, Ctrl+Z or Cmd+Z, takes back your last press, drag or keystroke of work, however "
      "long ago it was, and then the one before, up to {most_pieces}. Rolling a door isn't work. What "
      "you made goes, and what you took away comes back, but the clock never does. A family is back "
      "unless its home has had bad air or raiders in the last 24 hours. There's no redo, and a "
      "reload, starting over or playing in another tab forgets it all."
    </li>
    <li>
      "Your city is saved as you play, and no time passes while the page is closed or this "
      "Guide is open. It runs in the tab that you last opened or used, and any other waits."
    </li>
  </ul>
}

view RaidLessons() {
  <ul class="raids">
    <li>
      "Once you have {families_worth_raiding} families, a lookout warns at 06:00 and raiders come at "
      "18:00. After they go you have at least 72 hours of peace. The clock pauses at the warning, "
      "their arrival and their going."
    </li>
    <li>
      "They come in by every open way, one cell every {minutes_per_step} minutes, and only rock and "
      "closed doors stop them. A family flees when they reach its home, which then needs a new day "
      "and night of good air. A kitchen or a stable that they reach feeds nobody until they go."
    </li>
    <li>
      "While they're here nobody moves in, and you can only roll doors and light lamps or take them "
      "out. Undo can only take back work on lamps. A door can't be shut once they're in its doorway."
    </li>
    <li>
      "To outlast a raid, fit a door in every way in, flues too, and shut them as the raiders arrive. "
      "A red sign marks each family that they can still get to. You then live on stored air, so dig "
      "large halls beforehand and take out lamps. Only your own lamps can be taken out, and not the "
      "flame of a home, a stable or a kitchen. Ovens and animals use the most, so shut them off "
      "behind a door of their own, and open it for a minute before anyone has gone hungry for a day."
    </li>
    <li>
      "A raid is withstood if no family leaves, for any reason, from the warning until they go. One "
      "that Undo has brought back isn't counted. The first raid lasts 6 hours, and each that you "
      "withstand makes the next longer: 12, 24, 36 and then 48. Your record is the longest, and the "
      "most families that you brought through it."
    </li>
  </ul>
}
