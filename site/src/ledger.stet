// Every crossing so far, with what it was charged and the toll that it brought on.
import fields
import extra/data_table { column }
import ./bargain
import ./coin { Coins }
import ./game { Game }

data Row {
  number: Int,
  word: Text,
  charges: List<Text>,
  coins: Int,
  brought_on: Text,
  cheapest: Text,
}

Row is fields.Fields

pub view Ledger(game: Game, has_hindsight: Bool) {
  live rows = List.filled_by(game.words.size, at => row_at(game, at, has_hindsight))
  live columns = [
    column("number", "No.", numeric: true),
    column("word", "Word"),
    column("charges", "Charges", sortable: false),
    column("coins", "Paid", numeric: true),
    column("brought_on", "Brought on", sortable: false),
    column("cheapest", "Cheapest word", sortable: false),
  ].filter(it => has_hindsight or it.field != "cheapest")
  live table = data_table.table(@rows, it => "{it.number}", @columns, default_sort: "-number")

  <section class="ledger parchment">
    <h2 class="eyebrow">"The ledger"</h2>
    <data_table.Table table={@table} label="The ledger" cards={false}>
      view cell(row, field) {
        match field {
          "word" => <strong class="word">{row.word}</strong>
          "coins" => <Coins count={row.coins}/>
          "charges" => <Charges charges={row.charges}/>
          "brought_on" => <span class="detail brought-on">{row.brought_on}</span>
          "cheapest" => <span class="detail cheapest">{row.cheapest}</span>
          else => <span class="detail">{@table.cell_text(row, field)}</span>
        }
      }
    </data_table.Table>
  </section>
}

// A line may break between two charges, but not inside one.
view Charges(charges: List<Text>) {
  <span class="detail charges">
    if charges.is_empty() { <span class="charge">"None"</span> }
    for at, charge in charges key at {
      if at > 0 { ", " }
      <span class="charge">{charge}</span>
    }
  </span>
}

fn row_at(game: Game, at: Int, has_hindsight: Bool) -> Row {
  Row {
    number: at + 1,
    word: game.words[at].upper_ascii(),
    charges: game.receipt(at).map(charge => "{charge.toll.title} {charge.coins}"),
    coins: game.paid[at],
    brought_on: game.posted[at].title,
    cheapest: if has_hindsight { hindsight(game, at) } else { "" },
  }
}

fn hindsight(game: Game, at: Int) -> Text {
  if game.paid[at] > 0
      and bargain.at_crossing(game, at) is some(best)
      and best.coins < game.paid[at] {
    return "{best.word.upper_ascii()} for {best.coins}"
  }

  "Yours"
}
