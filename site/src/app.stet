import widgets/shortcuts { Command }
import widgets/tooltips { Tooltips }
import ./address
import ./game
import ./history
import ./inquiry
import ./scrolling
import ./views/finale { Finale }
import ./views/hint_box { HintBox }
import ./views/legend { Legend }
import ./views/masthead { Masthead }
import ./views/notice { Notice }
import ./views/suspects { Suspects }
import ./views/toolbar { Toolbar }
import ./views/week { Week }

type Shortcut = undo | redo

const commands: List<Command<Shortcut>> = [
  Command { id: Shortcut.undo, label: "Undo", keys: "mod+z" },
  Command { id: Shortcut.redo, label: "Redo", keys: "mod+shift+z" },
]

view Page() {
  var listener = shortcuts.Listener()

  <div
    class="page"
    style.--least-scroll="{scrolling.least_scroll}px"
    on.focusin={inquiry.note_focus()}
    on.keydown={match @listener.press(event, commands) {
      some(:undo) => history.undo()
      some(:redo) => history.redo()
      none => return
    }}
  >
    <Masthead/>
    <main>
      if address.has_notice { <Notice/> }
      <Toolbar/>
      <Case key={address.id.code()}/>
    </main>
    <Tooltips/>
  </div>
}

view Case() {
  if game.is_solved { <Finale/> }
  <Week/>
  <aside id="panel"><HintBox/><Suspects/></aside>
  <Legend class="last-key"/>
}
