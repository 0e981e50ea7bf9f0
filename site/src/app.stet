// The page.
import widgets/tooltips { Tooltips }
import ./ledger { Ledger }
import ./session
import ./stage { Stage }
import ./toolbar { Toolbar }

view Page() {
  <main class="dark">
    <Toolbar/>
    <p class="about">{session.scene.about}</p>
    <Stage/>
    <Ledger/>
    <Tooltips/>
  </main>
}
