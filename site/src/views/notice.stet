// Says which case has opened in place of a link that names none.
import icons { Icon }
import ../address

pub view Notice() {
  <div class="notice sheet">
    <p role="alert">
      "That link names no case, so here’s {address.id.level.title} {address.id.number}."
    </p>
    <button class="ghost icon" aria-label="Close the notice" on.click={address.close_notice()}>
      <Icon name={icons.x}/>
    </button>
  </div>
}
