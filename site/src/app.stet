// The page.
import widgets/toasts { ToastList }
import widgets/tooltips { Tooltips }
import ./page/address
import ./page/commands
import ./page/help { Help }
import ./page/ledger { Ledger }
import ./page/panel { Panel }
import ./page/session
import ./page/share { Share }
import ./page/stage { Stage }
import ./page/toolbar { Toolbar }

view Page() {
  <main class="dark" on.keydown={commands.run_shortcut(event)}>
    <Toolbar/>
    <Panel/>
    <p class="about" dir="auto">{session.origin.question()}</p>
    <Stage/>
    <Ledger/>
    if help.is_open { <Help/> }
    if share.is_open { <Share/> }
    <ToastList/>
    <Tooltips/>
  </main>
}
