// How to play.
import widgets/shortcuts
import ./commands

pub view Help() {
  <div class="help">
    <p>
      "Finish the repairs and get her back to the airlock, before the sun or her air stops her."
    </p>
    <dl>
      <dt>"Crawl"</dt>
      <dd>
        "Click a handhold on a truss, a tether or a tank, or hold the arrow keys. She fixes a repair by staying on it."
      </dd>
      <dt>"Kick"</dt>
      <dd>
        "On a tank, drag the way you want her to fly, further for a harder kick. She goes one way and the tank goes the other. "
        "Time stands still while you aim, and the arrow keys adjust the angle and the strength."
      </dd>
      <dt>"Hide"</dt>
      <dd>
        "The sun flares when it reaches a red arc of the dial, and only a tank's shadow is safe. "
        "Green outlines show where the tanks will be then, and green handholds stay in shade for the whole burst."
      </dd>
    </dl>
    <shortcuts.Sheet commands={commands.all()}/>
  </div>
}

pub view Legend() {
  <ul class="legend" aria-label="Legend">
    <li class="flare">"The sun flares at each red arc."</li>
    <li class="shadow">"Only a tank's shadow is safe."</li>
    <li class="shelter">"Green will be in shade next burst."</li>
  </ul>
}
