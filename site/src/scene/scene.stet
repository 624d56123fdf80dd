// The picture at the top of the page. The day passes as the goat goes back and forth.
import ../bridge { crossing_count }
import ../play
import ./goat_figure { GoatFigure }
import ./landscape { Banks, Bridge, Hills, Ripples, Sky }
import ./takings { Hoard, Signpost }

pub view Scene() {
  live made = play.game.words.size
  live hour = F64(@made) / F64(crossing_count)

  <div class="scene">
    <svg viewBox="0 0 1000 360" role="img" aria-label="A goat, and a troll at a stone bridge">
      <Sky hour={@hour}/>
      <g
        class="land"
        style.filter="brightness({1.0 - 0.1 * landscape.dusk(@hour) - 0.35 * landscape.night(@hour)})"
      >
        <Hills/>
      </g>
      <Hoard coins={play.game.goat.coins - play.game.purse}/>
      <g class="land" style.filter="brightness({1.0 - 0.25 * landscape.night(@hour)})">
        <Ripples/>
        <Bridge/>
        <Banks/>
      </g>
      <Signpost planks={play.game.posted.size}/>
      <Traveler key={@made} is_east={@made % 2 == 1}/>
    </svg>
  </div>
}

view Traveler(is_east: Bool) {
  live fullness = F64(play.game.purse) / F64(play.game.goat.coins)

  <g class="traveler" class.east={is_east} class.crossing={play.has_just_crossed}>
    <g class="facing">
      <GoatFigure goat={play.game.goat} fullness={@fullness} is_trotting={play.has_just_crossed}/>
    </g>
  </g>
}
