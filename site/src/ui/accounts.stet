// Where all the ice is: a cross-section of the ring, and the sum that always balances.
import ../grid { lane_count }
import ../play
import ../profile { Stratum }
import ./tint { tint }

const chart_height = 40.0

pub view Accounts() {
  <section class="panel accounts" aria-label="Grains of ice">
    <svg
      viewBox="0 0 {lane_count} {chart_height}"
      preserveAspectRatio="none"
      role="img"
      aria-label="The ice in each lane, from the inner edge to the outer"
    >
      for stratum in play.strata {
        <polygon points={outline(stratum)} style.fill="{tint(stratum.ice.color)}"/>
      }
    </svg>
    <dl>
      <div><dt>"In the ring"</dt><dd>{play.ledger.in_ring.with_commas()}</dd></div>
      <div><dt>"+ Fell inward"</dt><dd>{play.ledger.fallen.with_commas()}</dd></div>
      <div><dt>"+ Drifted away"</dt><dd>{play.ledger.escaped.with_commas()}</dd></div>
      <div class="total"><dt>"= Grains poured"</dt><dd>{play.ledger.poured.with_commas()}</dd></div>
    </dl>
  </section>
}

// The scale is squeezed toward the top, so that even the deepest pile fits.
fn outline(stratum: Stratum) -> Text {
  var points = "0,{chart_height}"
  for lane, top in stratum.tops {
    points.add(" {lane}.5,{(chart_height * (-top * 0.7).exp()).to_fixed(1)}")
  }

  "{points} {lane_count},{chart_height}"
}
