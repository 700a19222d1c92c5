// The five days and the key. Where the days slide sideways, a row of buttons goes from one to
// another, and app.stet has the key.
import page
import ../rules/level { days_in_week }
import ../scrolling
import ../wording { day_names }
import ./day { Day }
import ./legend { Legend }

pub view Week() {
  var in_view: Size? = 0

  // Turning a phone changes what shows, and may do so without a scroll.
  task follow_resizes {
    loop {
      await Window.wait_for(["resize"])
      @in_view = day_in_view()
    }
  }

  <div class="day-buttons segmented" role="group" aria-label="Go to a day">
    for day in 0..days_in_week {
      <button aria-pressed={@in_view == day} on.click={scrolling.show_day(day)}>
        {day_names[day].first_bytes(3)}
      </button>
    }
  </div>
  <section class="week" aria-label="The week" on.scroll={@in_view = day_in_view()}>
    for day in 0..days_in_week { <Day day={day}/> }
    <Legend class="key"/>
  </section>
}

// The day that shows most. Returns none if the week isn't drawn.
fn day_in_view() -> Size? {
  week = try page.rect(".week")
  var found: Size? = none, most = 0.0
  for day in 0..days_in_week {
    card = try page.rect("#day-{day}")
    showing = (min(card.x + card.width, week.x + week.width) - max(card.x, week.x)) / card.width
    if showing > most { (found, most) = (day, showing) }
  }

  found
}
