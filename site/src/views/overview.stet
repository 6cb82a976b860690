// The first screen: the books, and what the two musters show.
import ./balance { Balance }
import ./paddock_table { PaddockTable }

pub view Overview() {
  <div class="screen">
    <Balance/>
    <PaddockTable/>
  </div>
}
