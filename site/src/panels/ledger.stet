// The account of the sand.
import ../play

pub view Ledger() {
  live budget = play.world.shore.budget().in_cubic_meters()

  <section class="panel ledger" aria-label="Where the sand is">
    <dl>
      <Entry label="Sand supplied" amount={@budget.supplied} class="supplied"/>
      <Entry label="In ridges" amount={@budget.in_ridges} class="in-ridges"/>
      <Entry label="In transit" amount={@budget.in_transit} class="in-transit"/>
      <Entry label="Lost to deep water" amount={@budget.lost} class="lost"/>
    </dl>
    <div class="shares">
      <span class="in-ridges" style.flex-grow={@budget.in_ridges}></span>
      <span class="in-transit" style.flex-grow={@budget.in_transit}></span>
      <span class="lost" style.flex-grow={@budget.lost}></span>
    </div>
  </section>
}

view Entry(label: Str, amount: Int, ...div) {
  <div ...><dt>{label}</dt><dd>"{amount.with_commas()} m³"</dd></div>
}
