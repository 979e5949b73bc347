// The bar of tools under the hill, and the keys that do the same things.
import icons { Icon }
import widgets/shortcuts { Command }
import ./choices { Pace }
import ./controls { Heading }
import ./rules/works { Tool }
import ./scene/haze { Lens }

pub type Choice =
  | tool(Tool)
  | lens(Lens)
  | pace(Pace)
  | aim(Heading)
  | drag(Heading)
  | use_tool
  | undo

table Button | choice: Choice    | label: Str | keys: shortcuts.Keys | icon: icons.Drawing | tip: Str {
  dig        | :tool(:dig)       | "Dig"      | "1"                  | icons.pickaxe       | "Drag to dig passages and shafts"
  home       | :tool(:home)      | "Home"     | "2"                  | icons.house         | "Carve a room for a family"
  kitchen    | :tool(:kitchen)   | "Kitchen"  | "3"                  | icons.cooking_pot   | "Bread for five families. Hot and smoky"
  stable     | :tool(:stable)    | "Stable"   | "4"                  | icons.milk          | "Milk for eight families. Warm and close"
  lamp       | :tool(:lamp)      | "Lamp"     | "5"                  | icons.flame         | "A lamp in a shaft draws air up it"
  door       | :tool(:door)      | "Door"     | "6"                  | icons.disc          | "Fit a stone door, or roll one"
  fill       | :tool(:fill)      | "Fill"     | "7"                  | icons.brick_wall    | "Wall up a passage, or take something out"
  look       | :tool(:look)      | "Look"     | "8"                  | icons.hand          | "Drag to move the view"
  undo       | :undo             | "Undo"     | "z"                  | icons.undo_2        | "Take back your last piece of work"
  plain      | :lens(:plain)     | "Plain"    | "q"                  | icons.eye           | "The city as it looks"
  air        | :lens(:freshness) | "Air"      | "w"                  | icons.wind          | "Blue is fresh, and red is too stale to live in"
  warmth     | :lens(:warmth)    | "Warmth"   | "e"                  | icons.thermometer   | "Blue is cold, and yellow is hot"
  pause      | :pace(:paused)    | "Pause"    | "a"                  | icons.pause         | "Stop the clock"
  play       | :pace(:usual)     | "Play"     | "s"                  | icons.play          | "A day in a minute"
  hurry      | :pace(:quick)     | "Hurry"    | "d"                  | icons.fast_forward  | "A day in fifteen seconds"
}

const tools = Button.all.filter(it => it.choice is :tool(_))
const lenses = Button.all.filter(it => it.choice is :lens(_))
const paces = Button.all.filter(it => it.choice is :pace(_))

table key_for(heading: Heading) -> Str {
  :up    => "i"
  :left  => "j"
  :down  => "k"
  :right => "l"
}

// These stand in for the pointer. They're letters, which work whichever button has the focus.
fn pointer_commands() -> List<Command<Choice>> {
  var all: List<Command<Choice>> = [Command { id: :use_tool, label: "Use the tool", keys: "u" }]
  for it in Heading.all {
    all.push(Command { id: :aim(it), label: "Aim {it.name}", keys: key_for(it) })
  }

  for it in Heading.all {
    all.push(Command { id: :drag(it), label: "Dig or fill {it.name}", keys: "shift+{key_for(it)}" })
  }

  all
}

fn Button.command(self) -> Command<Choice> { Command { id: @choice, label: @label, keys: @keys } }

pub const commands: List<Command<Choice>> = pointer_commands()
  + tools.map(Button.command)
  + [Button.undo.command(), Command { ..Button.undo.command(), keys: "mod+z" }]
  + (lenses + paces).map(Button.command)

var listener = shortcuts.Listener()

pub fn hear_key(event: KeyEvent) {
  choice = @listener.press(event, commands) else return

  // There's no redo, so Undo's keys don't repeat.
  if choice == :undo and event.repeat { return }
  choose(choice)
}

fn choose(choice: Choice) {
  match choice {
    :tool(tool) => choices.choose_tool(tool)
    :lens(lens) => choices.choose_lens(lens)
    :pace(pace) => choices.choose_pace(pace)
    :aim(heading) => controls.step(heading, is_drag: false)
    :drag(heading) => controls.step(heading, is_drag: true)
    :use_tool => controls.use_tool()
    :undo => controls.undo()
  }
}

live chosen: List<Choice> = [:tool(choices.tool), :lens(choices.lens), :pace(choices.pace)]

pub view Toolbar(can_undo: Bool) {
  <footer class="toolbar">
    <Group label="Tools" buttons={tools}/>
    <div><ChoiceButton of={:undo} disabled={not can_undo}/></div>
    <Group label="Lenses" buttons={lenses}/>
    <Group label="Pace" buttons={paces}/>
  </footer>
}

view Group(label: Str, buttons: [Button]) {
  <div role="group" aria-label={label}>
    for it in buttons {
      <ChoiceButton of={it} aria-pressed={@chosen.has(it.choice)}/>
    }
  </div>
}

view ChoiceButton(of: Button, ...button) {
  <button
    class="ghost"
    data-tip={of.tip}
    data-tip-keys={of.keys}
    data-tip-side="top"
    on.click={choose(of.choice)}
    ...
  >
    <Icon name={of.icon}/>
    {of.label}
  </button>
}
