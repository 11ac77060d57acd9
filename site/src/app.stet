import widgets/shortcuts
import ./commands
import ./demo
import ./easel/easel { Easel }
import ./help { HelpDialog }
import ./panel { Panel }
import ./printing { PrintDialog }
import ./rules/sheet { Sheet }
import ./session
import ./stage
import ./toolbar { Actions, Tools }

// A print has its own copy of the sheet, since the picture can change behind its dialog.
var printed: Sheet? = none

task print_finished_match {
  run while stage.sheet.is_finished()

  await sleep(1200ms)
  if @printed is none { @printed = stage.sheet }
}

view Page() {
  var listener = shortcuts.Listener()
  var is_helping = false

  // A key that's kept down counts once. Its repeats can come faster than Undo can work them off.
  fn press_key(event: KeyEvent) {
    command = @listener.press(event, commands.keys) else return
    if not event.repeat { commands.run(command) }
  }

  <main class="light" on.keydown={press_key(event)}>
    <Masthead/>
    <Panel/>
    <Easel/>
    <Tools/>
    <Actions on.print={@printed = session.game.sheet()} on.help={@is_helping = true}/>
    if @is_helping { <HelpDialog on.close={@is_helping = false}/> }
    if @printed is some(printed) {
      <PrintDialog sheet={printed} on.close={@printed = none}/>
    }
  </main>
}

view Masthead() {
  <header>
    <h1>
      <span class="heavy">"Heavy Ink,"</span>" "<span class="sleeping">"Sleeping Turtle"</span>
    </h1>
    <p>"Your brush paints only land, and land is heavy. Any blue you want has to be caught."</p>
    <div class="starts">
      <button class="primary" on.click={demo.show()}>"Show me"</button>
      <button on.click={commands.run(:start(:solo))}>"New picture"</button>
      <button on.click={commands.run(:start(:duel))}>"Two-player match"</button>
    </div>
  </header>
}
