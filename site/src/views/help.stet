// The rules, with a dial to try them on.
import widgets/dialog { Dialog }
import ../rules/dial { Degrees, Range, dial_max, dial_min }
import ./face { Face }
import ./thermostat { Thermostat }

const example = Range { low: 20, high: 23 }

pub view Help(on.close) {
  <Dialog aria-label="How to play" on.close={on.close()}>
    <h2>"How to play"</h2>
    <p>
      "Everyone has a lowest and a highest temperature that they can bear, all week long. "
      "Passing the dial, they turn it to the nearer of the two, or leave it if it suits them."
    </p>
    <Example/>
    <ul>
      <li>
        "The dial is reset each night, and read a few times a day. Nobody passes twice between two readings."
      </li>
      <li>
        "Under each chart are the people who were seen, in no special order. An unseen visitor could be anyone else."
      </li>
      <li>"Someone who passed alone may have gone unseen, and then you have to name them."</li>
      <li>"Visits whose order makes no difference are given, and wear a padlock."</li>
      <li>"Every limit shows in some reading. There’s one answer, and you never have to guess."</li>
    </ul>
    <p>
      "Fill in every visit and every limit to close the case. Someone who passed alone is a good place to start."
    </p>
    <button class="primary" on.click={on.close()}>"To the case"</button>
  </Dialog>
}

view Example() {
  var found: Degrees = 17
  live left = example.adjust(@found)

  <div class="example on-wall person-5">
    <div class="passing">
      <Thermostat degrees={@found}/> "→" <Face coworker={:gus}/> "→" <Thermostat degrees={@left}/>
    </div>
    <input
      type="range"
      aria-label="The dial before Gus passes"
      min={dial_min}
      max={dial_max}
      value={edit @found}
    />
    <output>
      "Say Gus can bear {example.low}° to {example.high}°. He finds {@found}°, and "
      if @left == @found { "leaves it alone." } else { "turns it to {@left}°." }
    </output>
  </div>
}
