// How to play.
import widgets/shortcuts
import ./commands

pub view Help() {
  <div class="help">
    <p>
      "Finish the repairs and get her back to the airlock, before the sun or her air stops her."
    </p>
    <dl>
      <dt>"Crawl"</dt>
      <dd>
        "Click a handhold on a truss, a tether or a tank, or hold the arrow keys. She fixes a repair by staying on it."
      </dd>
      <dt>"Kick"</dt>
      <dd>
        "On a tank, drag the way you want her to fly, further for a harder kick. She goes one way and the tank goes the other. "
        "Time stands still while you aim, and the arrow keys adjust the angle and the strength."
      </dd>
      <dt>"Hide"</dt>
      <dd>
        "The sun flares when it reaches a red arc of the dial, and only a tank's shadow is safe. "
        "Green handholds stay in shade for all that's left of the present or next burst, even while a later one is picked."
      </dd>
      <dt>"Wait"</dt>
      <dd>
        "Wait it out, or W, jumps to the end of the present or next burst, or of the one you've picked, and stops the clock. "
        "She carries on with her last order, and any aim is lowered. It uses air and time. "
        "It costs no dose in shade, but in the open she takes what the list foretells, so look there first."
      </dd>
      <dt>"Plan"</dt>
      <dd>
        "The list foretells each burst, if she's given no more orders: her dose, and which of the airlock and the unfinished repairs stay in shade. "
        "Its last line says how the walk ends, and a burst after that has a dash for its dose. "
        "While you aim, “+24 −2” means that the kick gains 24 safe handholds in that burst and loses 2."
      </dd>
      <dt>"Pick"</dt>
      <dd>
        "Click a later burst's row or arc, or press its number, to see its shelter in violet. Pick it again to clear that. "
        "The dashed tanks, their bands, and an aim's rings and crosses are for the picked burst, or else the present or next one."
      </dd>
    </dl>
    <Legend/>
    <shortcuts.Sheet commands={commands.all()}/>
  </div>
}

// style.css draws each mark, by its name.
table Mark | meaning: Str {
  flare    | "The sun flares at each red arc. A gray one is over."
  shadow   | "Only a tank's shadow is safe. Black is its shadow now."
  shelter  | "Green will be in shade next burst, or for the rest of this one."
  picked   | "Violet diamonds will be in shade for the picked burst, whose arc is violet too."
  outline  | "A dashed tank is where it will be as the next burst begins, or in violet the picked one."
  band     | "An outlined band is the shadow that it will cast then."
  gained   | "The kick that you're aiming gains a ringed handhold."
  lost     | "It loses one that's crossed out."
  pushes   | "Arrows are its pushes: white on her, blue on the tank."
  flight   | "A dashed line is her flight, in red if she won't land."
  landing  | "An orange flag stands where she'll land."
  route    | "A pale line is her route. A wide ring is where a click would send her, in red if she can't go."
  site     | "Yellow marks a repair, and then the airlock."
  name     | "A thin line joins a name to its place, if there's no room beside that."
  burn     | "Her trail is bright where she was exposed."
}

pub view Legend() {
  <ul class="legend" aria-label="Legend">
    for mark in Mark.all { <li class="mark-{mark.name}">{mark.meaning}</li> }
  </ul>
}
