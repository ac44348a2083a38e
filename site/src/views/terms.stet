// The agreement in plain words, at the foot of the page.
import ../rules/agreement { Country, assembly_threshold, car_threshold, duty_percent }

pub view Terms() {
  region = Country.all.filter(country => country.is_in_region).map(country => Text(country.label))

  <footer class="terms">
    <section>
      <h2>"1. Parts"</h2>
      <p>
        "A part is regional if it's made in the region ({region.join(", ")}), and its supplier has a valid declaration that month. Any other part is foreign."
      </p>
    </section>
    <section>
      <h2>"2. Assemblies"</h2>
      <p>
        "One that's at least {assembly_threshold}% regional is rolled up, and all of its value counts. So a small part or a small move in a currency can cost a car many points at once."
      </p>
    </section>
    <section>
      <h2>"3. Cars"</h2>
      <p>
        "A car's value is the cost of its parts at the month's rates. Under {car_threshold}% regional, it pays {duty_percent}% of that. Verdicts use exact values, and shares are shown rounded down."
      </p>
    </section>
    <p class="made-up">
      "The agreement, the carmaker, its suppliers and the exchange rates are all made up."
    </p>
  </footer>
}
