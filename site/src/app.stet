// The page.
import widgets/shortcuts { Listener }
import widgets/tooltips { Tooltips }
import ./commands
import ./help { Help }
import ./ledger { Ledger }
import ./panel { Panel }
import ./scenes
import ./session
import ./stage { Stage }
import ./toolbar { Toolbar }

view Page() {
  var listener = Listener()

  <main
    class="dark"
    on.keydown={
      if @listener.press(event, commands.shortcut_list) is some(chosen) { commands.run(chosen) }
    }
  >
    <Toolbar/>
    <Panel/>
    <p class="about">{scenes.about(session.scene)}</p>
    <Stage/>
    <Ledger/>
    if commands.is_help_open { <Help/> }
    <Tooltips/>
  </main>
}
