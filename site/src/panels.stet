// The words and figures that lie over the picture.
import icons { Icon }
import ./input
import ./report { FieldReport, Totals }
import ./rules/walls { wall_limit }

// Millimeters as meters, or liters as cubic meters.
fn thousands(amount: Int) -> Text { (F64(amount) / 1000.0).to_fixed(1) }

pub view Heading(totals: Totals) {
  <header>
    <h1>"Terraces Follow the Water"</h1>
    <p id="totals">
      if totals.springs == 0 {
        "No spring yet"
      } else {
        "{totals.fields.with_noun("field", "fields")} · {(F64(totals.area) / 10_000.0).to_fixed(2)} hectares · "
        "{totals.percent_spare()}% of the water to spare"
      }
    </p>
  </header>
}

pub view FieldCard(field: FieldReport) {
  <aside class="panel" aria-label="Field">
    <h2>"Field {field.number}"</h2>
    <button class="ghost icon small" aria-label="Close" on.click={input.send(:let_go)}>
      <Icon name={icons.x}/>
    </button>
    <p>
      if field.fields_above == 0 {
        "Watered straight from the spring"
      } else {
        "Watered through {field.fields_above.with_noun("field", "fields")} above it"
      }
    </p>
    <dl>
      <Figure name="Area">"{field.area} m²"</Figure>
      <Figure name="Level">"{thousands(field.level)} m"</Figure>
      <Figure name="Earth cut">"{field.cut.with_commas()} L"</Figure>
      <Figure name="Earth filled">"{field.fill.with_commas()} L"</Figure>
      <Figure name="Highest wall">
        "{thousands(field.highest_wall)} m of {thousands(wall_limit)} m"
      </Figure>
      <Figure name="Drinks">"{field.drinks.with_commas()} L a day"</Figure>
      <Figure name="Passes on">"{field.passes_on.with_commas()} L a day"</Figure>
    </dl>
  </aside>
}

view Figure(name: Str, children: view()) {
  <div><dt>{name}</dt><dd>children()</dd></div>
}
