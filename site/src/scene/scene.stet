// The picture at the top of the page. The day passes as the goat goes back and forth.
import ../bridge { crossing_count }
import ../moves
import ../play
import ../remarks
import ../typing
import ./goat_figure { GoatFigure }
import ./landscape { Banks, Bridge, Hills, Ripples, Sky }
import ./takings { Hoard, Payment, Signpost }
import ./troll_figure { Mood, TrollFigure }

// He gloats over a word that will cost something, and sulks over one that won't.
live mood: Mood = match play.ending {
  some(:across) => :sulking
  some(_) => :gloating
  none if typing.verdict is :refused(:too_dear) => :gloating
  none if typing.verdict is not :ready => :watching
  none => if typing.price > 0 { :gloating } else { :sulking }
}

pub view Scene() {
  live made = play.game.words.size
  live is_east = @made % 2 == 1
  live hour = F64(@made) / F64(crossing_count)

  <div class="scene">
    <svg viewBox="0 0 1000 360" role="img" aria-label="A goat, and a troll at a stone bridge">
      <Sky hour={@hour}/>
      <g
        class="land"
        style.filter="brightness({1.0 - 0.1 * landscape.dusk(@hour) - 0.35 * landscape.night(@hour)})"
      >
        <Hills/>
      </g>
      <g transform="translate(490 -8)">
        <TrollFigure
          mood={@mood}
          looks_east={@is_east}
          swings={if moves.has_just_crossed { @made } else { 0 }}
        />
      </g>
      <Hoard coins={play.game.goat.coins - play.game.purse}/>
      <g class="land" style.filter="brightness({1.0 - 0.25 * landscape.night(@hour)})">
        <Ripples/>
        <Bridge/>
        <Banks/>
      </g>
      <Signpost planks={play.game.posted.size} has_magpie={play.current.hints_left() > 0}/>
      <Traveler key={@made} is_east={@is_east}/>
      if moves.has_just_crossed and play.game.paid.last() is some(coins) {
        <Payment key={@made} coins={coins} is_from_east={not @is_east}/>
      }
    </svg>
    <Speech/>
  </div>
}

view Traveler(is_east: Bool) {
  live fullness = F64(play.game.purse) / F64(play.game.goat.coins)

  <g class="traveler" class.east={is_east} class.crossing={moves.has_just_crossed}>
    <g class="facing" class.victorious={play.ending == :across}>
      <GoatFigure goat={play.game.goat} fullness={@fullness} is_trotting={moves.has_just_crossed}/>
    </g>
  </g>
}

view Speech() {
  live remark = remarks.remark(play.game, play.ending)

  <div aria-live="polite">
    <p class="speech" key={@remark.aside}>
      <em>{@remark.aside}</em> " " <strong>{@remark.point}</strong>
    </p>
  </div>
}
