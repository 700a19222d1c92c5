pub view Legend(...div) {
  <div class="legend" ...>
    <h3>"Reading the charts"</h3>
    <Entry words="A reading. The dial really stood here.">
      <rect class="reading" x="4" y="4" width="32" height="22" rx="11"/>
      <text x="21" y="19.5">"18°"</text>
    </Entry>
    <Entry words="Someone who was seen. Press the names in the order that they came, or press a ? to choose.">
      <rect class="solid" x="2" y="5" width="36" height="20" rx="10"/>
      <text x="20" y="19.5">"Jo"</text>
    </Entry>
    <Entry words="How many visitors nobody saw. Press it to cross off who didn’t pass.">
      <rect class="unseen" x="1" y="5" width="38" height="20" rx="10"/>
      <text x="20" y="18">"unseen"</text>
    </Entry>
    <Entry words="A visitor’s range, as far as your notes go.">
      <rect class="solid" x="11" y="3" width="18" height="24" opacity="0.4"/>
      <path class="pull" d="M11 3h18M11 27h18"/>
    </Entry>
    <Entry words="The dial’s path by your notes, and who pulled it.">
      <path class="dial" d="M2 26h18M20 4h18"/>
      <path class="pull" d="M20 26V5m-4 5l4-5 4 5"/>
    </Entry>
    <Entry words="A dotted line leads to a reading that your notes don’t explain yet.">
      <path class="mystery" d="M3 24L38 6"/>
    </Entry>
    <Entry words="A grey band is where the dial could be, by your notes.">
      <rect class="doubt" x="2" y="5" width="36" height="20"/>
    </Entry>
    <Entry words="Your notes miss the next reading by this much.">
      <path class="gap" d="M10 4h18v22"/>
    </Entry>
  </div>
}

view Entry(words: Str, children: view()) {
  <p><svg viewBox="0 0 40 30" class="person-1" aria-hidden="true">children()</svg>{words}</p>
}
