import ./rules/level { days_in_week }
import ./views/day { Day }
import ./views/suspects { Suspects }

view Page() {
  <div class="page">
    <h1>"Who Touched the Thermostat?"</h1>
    <main>
      <section class="week" aria-label="The week">
        for day in 0..days_in_week { <Day day={day}/> }
      </section>
      <aside><Suspects/></aside>
    </main>
  </div>
}
