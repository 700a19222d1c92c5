import ../rules/dial { Degrees, dial_max, dial_min }

// The middle of the dial points straight up.
fn angle(degrees: Int) -> Int { (2 * degrees - dial_min - dial_max) * 11 }

pub view Thermostat(degrees: Degrees) {
  <svg
    class="thermostat tinted"
    viewBox="-50 -50 100 100"
    role="img"
    aria-label="A thermostat at {degrees}°"
    style.--degrees="{degrees}"
  >
    <circle class="rim" r="48"/>
    <circle class="plate" r="40"/>
    for notch in dial_min..=dial_max {
      <path
        class="notch tinted"
        d="M0 -36v5"
        transform="rotate({angle(notch)})"
        style.--degrees="{notch}"
      />
    }
    <g class="knob" style.rotate="{angle(degrees)}deg">
      <circle class="grip" r="44.5"/>
      <circle r="22"/>
      <path d="M0 -31l7 11h-14z"/>
    </g>
    <text x="1.5">"{degrees}°"</text>
  </svg>
}
