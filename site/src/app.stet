import router
import widgets/dialog
import widgets/toasts
import ./arrival
import ./book_warning { BookWarning }
import ./bridge { crossing_count }
import ./clerk
import ./coin { Coins }
import ./desk { Desk }
import ./finale { Finale }
import ./help { Help }
import ./journey { Journey }
import ./ledger { Ledger }
import ./moves
import ./new_day { NewDay }
import ./new_game { NewGame }
import ./play
import ./scene/scene { Scene }
import ./signboard { Signboard }
import ./toll_book { TollBook }
import ./typing

// Ending a game can't be undone, so no control does it without asking first.
claim before moves.turn_back() { dialog.confirm returned true }

claim before moves.start(_, _) {
  dialog.confirm returned true or play.is_under_way() returned false
}

// Nor can a control get round those, by changing the journey or the save itself. Files aren't
// part of the save: they're the toll book's entries, which shelf.stet keeps to itself.
claim never uses Journey.turn_back except [moves.turn_back]

claim never uses Storage.set except [
  moves.start,
  moves.cross,
  moves.ask_magpie,
  moves.turn_back,
  clerk.enter_found_game,
  Storage.set_file,
]

// The address is replaced before a link is followed, so that a reload can't follow it again.
claim before arrival.set_out(_, _) { router.replace called }

type Popup = help | new_game | book

var popup: Popup? = none

task arrive { await arrival.follow_link() }

view Page() {
  <div class="page light">
    <Header/>
    <SaveWarning/>
    <BookWarning/>
    <NewDay/>
    <main>
      <Scene/>
      if play.ending is some(ending) {
        <Finale ending={ending} on.play_again={@popup = :new_game} on.open_book={@popup = :book}/>
      } else if play.game.demand() is some(demand) {
        <Desk demand={demand}/>
      }
      <aside><Signboard/></aside>
      // The cheapest words could serve as hints for later crossings, so they wait for the end.
      if not play.game.words.is_empty() {
        <Ledger game={play.game} has_hindsight={play.ending is not none}/>
      }
    </main>
    if @popup == :help { <Help on.close={close_popup()}/> }
    if @popup == :new_game { <NewGame on.close={close_popup()}/> }
    if @popup == :book { <TollBook on.close={close_popup()}/> }
    <dialog.ConfirmDialog/>
    <toasts.ToastList/>
  </div>
}

// A dialog hands the focus back to its button as it closes, so this has to wait until it has.
action close_popup() {
  restart if running

  @popup = none
  await next_draw()
  typing.focus()
}

view Header() {
  live made = play.game.words.size

  <header>
    <hgroup>
      <h1>"The Troll’s New Tolls"</h1>
      <div class="bridge">
        <p>"Bridge {play.game.number}"</p>
        if clerk.is_practice { <span class="badge">"Practice"</span> }
      </div>
    </hgroup>
    <dl>
      <div class="progress">
        <dt>
          if play.ending is none { "Crossing" } else { "Crossed" }
        </dt>
        <dd>"{if play.ending is none { @made + 1 } else { @made }} of {crossing_count}"</dd>
      </div>
      <div class="purse"><dt>"Purse"</dt><dd><Coins count={play.game.purse}/></dd></div>
    </dl>
    <nav>
      <button on.click={@popup = :help}>"How to play"</button>
      <button on.click={@popup = :book}>"Toll book"</button>
      <button on.click={@popup = :new_game}>"New game"</button>
    </nav>
  </header>
}

view SaveWarning() {
  if play.is_save_unreadable {
    <p class="save-warning" role="alert">
      "Your saved game can’t be read. A move here will replace it."
    </p>
  } else if play.crossings_left_out > 0 {
    <p class="save-warning" role="alert">
      "Your saved game has {play.crossings_left_out.with_noun("more crossing", "more crossings")}, "
      "which this version of the page can’t play. "
      "Try reloading, since a move here would erase the rest."
    </p>
  }
}
