// How much of the county is covered, and which neighborhoods aren't.
import ../rules/county
import ../rules/coverage
import ../rules/crew { Crew }
import ../rules/network { Network }
import ../words

const most_named = 5

pub view CoveragePanel(network: Network, crews: [Crew]) {
  live covered = coverage.covered(network, crews)
  live exposures = coverage.exposures(coverage.gaps(network, crews))

  <section class="panel" aria-label="Coverage">
    <p class="headline">
      <strong class="covered">{words.percent(@covered)}</strong>
      <span>"of residents are within 8 minutes of a free crew"</span>
    </p>
    <div class="meter">
      <div style.width="{F64(@covered) * 100.0 / F64(county.population)}%"></div>
    </div>
    <div class="exposed">
      if @exposures.is_empty() {
        <p>"All {county.population.with_commas()} residents are covered."</p>
      } else {
        <p><b>{(county.population - @covered).with_commas()}</b>" are beyond that, in"</p>
        <ul class="exposures">
          for exposure in @exposures[..min(@exposures.size, most_named)] {
            <li>"{exposure.neighborhood.title} " <b>{exposure.residents.with_commas()}</b></li>
          }
          if @exposures.size > most_named { <li>"and {@exposures.size - most_named} more"</li> }
        </ul>
      }
    </div>
  </section>
}
