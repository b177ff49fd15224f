// The crew sheet's list of the flowers that are left once the day is hung.
import ../../rules/changeover { Changeover }
import ../../words { origins }

pub view Store(changeovers: [Changeover]) {
  live stocked = changeovers.filter(change => change.after.store.sum() > 0)

  <section class="store">
    <h3>"Left in store"</h3>
    if @stocked.is_empty() {
      <p class="muted">"No flowers are left once this day is hung."</p>
    } else {
      <p class="muted">"These stock lengths are left once this day is hung."</p>
      <ul>
        for change in @stocked {
          <li>"{change.flower.label}: {origins(change.after.store).join(", ")}."</li>
        }
      </ul>
    }
  </section>
}
