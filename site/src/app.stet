import ./bridge { crossing_count }
import ./coin { Coins }
import ./desk { Bill, WordForm }
import ./magpie { Magpie }
import ./notebook { Notebook }
import ./play
import ./scene/scene { Scene }
import ./signboard { Signboard }

view Page() {
  <div class="page light">
    <Header/>
    <main>
      <Scene/>
      <div class="desk parchment">
        if play.game.demand() is some(demand) {
          <WordForm demand={demand}/>
          <Bill/>
          <Notebook/>
          <footer><Magpie/></footer>
        }
      </div>
      <aside><Signboard/></aside>
    </main>
  </div>
}

view Header() {
  live made = play.game.words.size

  <header>
    <h1>"The Troll’s New Tolls"</h1>
    <dl>
      <div class="progress">
        <dt>
          if play.ending is none { "Crossing" } else { "Crossed" }
        </dt>
        <dd>"{if play.ending is none { @made + 1 } else { @made }} of {crossing_count}"</dd>
      </div>
      <div class="purse"><dt>"Purse"</dt><dd><Coins count={play.game.purse}/></dd></div>
    </dl>
  </header>
}
