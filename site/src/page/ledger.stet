// The product of all the cells, which only pouring, dropping and scooping can change.
import ../rules/digits { digits_in_product }
import ./factors { Product }
import ./session

pub view Ledger() {
  live counts = session.world.tank.counts

  <footer class="ledger">
    <h2>
      "All the cells, multiplied"
      <small>{digits_in_product(@counts).with_noun("digit", "digits")}</small>
    </h2>
    <Product powers={@counts}/>
  </footer>
}
