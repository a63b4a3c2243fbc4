// The bill for this try so far.
import ../readings
import ../rules/bill { Line }
import ../session

table price(line: Line) -> Str {
  :insulation => "$8 a layer in each bay, for the most that it has held beyond what was found"
  :vents      => "$40 for each that has been open"
  :raking     => "5¢ a kilogram"
  :shingles   => "$10 a cracked patch"
  :heating    => "20¢ a kilowatt-hour lost to the attic"
  :ceiling    => "$5 a liter leaked"
}

pub view Charges() {
  live owed = session.shown.winter.bill()

  <section class="bill" aria-label="Bill">
    <dl>
      <div class="total"><dt>"Total bill"</dt><dd>{readings.dollars(@owed.total())}</dd></div>
      for line in Line.all {
        <div tabindex="0" data-tip={price(line)}>
          <dt>{line.label}</dt>
          <dd>{readings.dollars(@owed.amount(line))}</dd>
        </div>
      }
    </dl>
  </section>
}
