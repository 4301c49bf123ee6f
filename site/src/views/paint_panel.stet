// The length of each color.
import ../state/editor
import ../state/findings
import ./swatch { Swatch }

pub view PaintPanel() {
  <section class="panel" aria-label="Paint">
    <h2>"Paint"</h2>
    <dl class="figures">
      <div><dt>"To paint"</dt><dd>{editor.units.rough(findings.painted_length)}</dd></div>
      <div><dt>"Saved by sharing"</dt><dd>{editor.units.rough(findings.shared_length)}</dd></div>
    </dl>
    <div class="bar" aria-hidden="true">
      for total in findings.totals {
        <span style.flex-grow={total.amount.length} style.background-color={total.color.css}></span>
      }
    </div>
    <ul class="totals">
      for total in findings.totals {
        <li>
          <Swatch color={total.color}/>
          "{total.color.label} "
          <span class="number end">{editor.units.rough(total.amount.length)}</span>
        </li>
      }
    </ul>
  </section>
}
