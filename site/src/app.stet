// The page.
import widgets/tooltips { Tooltips }
import ./ledger { Ledger }
import ./panel { Panel }
import ./session
import ./stage { Stage }
import ./toolbar { Toolbar }

view Page() {
  <main class="dark">
    <Toolbar/>
    <Panel/>
    <p class="about">{session.scene.about}</p>
    <Stage/>
    <Ledger/>
    <Tooltips/>
  </main>
}
