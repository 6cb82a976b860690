// The leftovers that only the manager can decide.
import ./newcomers { Newcomers }

pub view Settle() {
  <div class="screen">
    <Newcomers/>
  </div>
}
