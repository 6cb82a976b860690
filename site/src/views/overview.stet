// The first screen: the books, and what the two musters show.
import ./balance { Balance }
import ./findings { Completeness, Findings }
import ./paddock_table { PaddockTable }
import ./station_map { StationMap }

pub view Overview() {
  <div class="screen">
    <Balance/>
    <div class="beside-map">
      <StationMap/>
      <div class="screen"><Findings/><Completeness/></div>
    </div>
    <PaddockTable/>
  </div>
}
