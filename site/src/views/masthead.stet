import ./help { Help }
import ./thermostat { Thermostat }

pub view Masthead() {
  var shows_help = false

  <header class="masthead on-wall">
    <div>
      <Thermostat degrees={26}/>
      <hgroup>
        <h1>"Who Touched the Thermostat?"</h1>
        <p>
          "Whoever passes the dial turns it just far enough to suit them. "
          "Work out who came when, and the lowest and highest that each can bear."
        </p>
      </hgroup>
      <button on.click={@shows_help = true}>"How to play"</button>
    </div>
  </header>
  if @shows_help { <Help on.close={@shows_help = false}/> }
}
