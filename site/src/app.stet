// The page.
import widgets/shortcuts { Listener }
import widgets/tooltips { Tooltips }
import ./page/commands
import ./page/help { Help }
import ./page/ledger { Ledger }
import ./page/panel { Panel }
import ./page/session
import ./page/stage { Stage }
import ./page/toolbar { Toolbar }
import ./world/scenes

view Page() {
  var listener = Listener()

  <main
    class="dark"
    on.keydown={
      if @listener.press(event, commands.shortcut_list) is some(chosen) { commands.run(chosen) }
    }
  >
    <Toolbar/>
    <Panel/>
    <p class="about">{scenes.about(session.scene)}</p>
    <Stage/>
    <Ledger/>
    if commands.is_help_open { <Help/> }
    <Tooltips/>
  </main>
}
