// Says which case has opened in place of a link that names none.
import icons { Icon }
import ../game

pub view Notice() {
  <div class="notice sheet">
    <p role="alert">"That link names no case, so here’s {game.id.level.title} {game.id.number}."</p>
    <button class="ghost icon" aria-label="Close the notice" on.click={game.close_notice()}>
      <Icon name={icons.x}/>
    </button>
  </div>
}
