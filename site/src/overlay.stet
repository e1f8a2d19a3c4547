// The words that lie over the storm: its title, its gauges and the count of its water.
import ./bench/words
import ./report { Gauges }
import ./rules/water { Tally }

pub view Masthead(gauges: Gauges) {
  <hgroup id="masthead">
    <h1>"A Hailstone’s Round Trips"</h1>
    <p id="hint">
      <span>
        if gauges.has_been_steered {
          "Updraft {gauges.wind_speed} m/s · largest stone aloft {words.width(gauges.heaviest_aloft)}"
        } else {
          "Hold and drag the amber core to keep hail aloft."
        }
      </span>
    </p>
  </hgroup>
  <p class="isotherm white" style.top="{gauges.white_line}px">"↑ white ice · −20 °C"</p>
  <p class="isotherm clear" style.top="{gauges.freezing_line}px">"↑ clear ice · 0 °C"</p>
}

pub view WaterCount(tally: Tally) {
  <section id="water" aria-label="All of the storm’s water">
    <dl>
      <div class="droplets"><dt>"Droplets"</dt><dd>{words.grams(tally.droplets)}</dd></div>
      <div class="ice"><dt>"+ Ice"</dt><dd>{words.grams(tally.ice)}</dd></div>
      <div class="rain"><dt>"+ Fallen rain"</dt><dd>{words.grams(tally.rain)}</dd></div>
      <div><dt>"= Always"</dt><dd>{words.grams(tally.droplets + tally.ice + tally.rain)}</dd></div>
    </dl>
    <div class="shares" aria-hidden="true">
      <span class="droplets" style.flex-grow="{tally.droplets}"></span>
      <span class="ice" style.flex-grow="{tally.ice}"></span>
      <span class="rain" style.flex-grow="{tally.rain}"></span>
    </div>
  </section>
}
