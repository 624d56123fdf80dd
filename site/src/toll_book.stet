// The dialog that lists past games, and opens one to show its ledger.
import fields
import extra/data_table { column }
import widgets/dialog
import ./book_warning { BookWarning }
import ./clerk
import ./coin { Coins }
import ./entry { Entry }
import ./goat { Goat }
import ./ledger { Ledger }
import ./shelf
import ./streak
import ./today

data Line {
  id: Text,
  day: Text,
  number: Int,
  goat: Text,
  outcome: Text,
  crossings: Int,
  paid: Int,
  hints: Int,
  is_practice: Bool,
}

Line is fields.Fields

pub view TollBook(on.close) {
  var chosen: Entry? = none
  live lines = if shelf.status == :loading {
    none
  } else {
    some(clerk.book.entries.reversed().map(line))
  }

  live columns = [
    column("day", "Date", sortable: false),
    column("number", "Bridge", sortable: false, numeric: true),
    column("goat", "Goat", sortable: false),
    column("outcome", "Ending", sortable: false),
    column("crossings", "Crossings", sortable: false, numeric: true),
    column("paid", "Paid", sortable: false, numeric: true),
    column("hints", "Hints", sortable: false, numeric: true),
  ]
  live table = data_table.table(@lines, it => it.id, @columns)

  task look_in_book { shelf.refresh() }

  fn go_back(id: Str) {
    @chosen = none
    Window.focus("entry-{id}")
  }

  <dialog.Dialog class="toll-book" aria-label="The toll book" on.close={on.close()}>
    <div class="pages">
      <header>
        <h2>"The toll book"</h2>
        <button on.click={on.close()}>"Close"</button>
      </header>
      <BookWarning/>
      if @chosen is some(entry) {
        <PastGame entry={entry} on.back={go_back(entry.id)}/>
      } else {
        if shelf.status == :ready {
          <Streaks/>
          <Bests/>
        }
        <section class="games">
          <h3 class="eyebrow">"Past games"</h3>
          <data_table.Table
            table={@table}
            label="Past games"
            cards={false}
            empty={
              if shelf.status == :ready {
                "None yet. A game is entered here when it ends."
              } else {
                "None that can be read."
              }
            }
          >
            view cell(row, field) {
              <Cell row={row} field={field} on.choose={@chosen = clerk.book.entry(row.id)}/>
            }
          </data_table.Table>
          if @table.page_count > 1 { <data_table.Footer table={@table}/> }
        </section>
      }
    </div>
  </dialog.Dialog>
}

fn line(entry: Entry) -> Line {
  Line {
    id: entry.id,
    day: "{entry.day}",
    number: entry.number,
    goat: entry.goat.title,
    outcome: entry.outcome.title,
    crossings: entry.words.size,
    paid: entry.paid,
    hints: entry.hints,
    is_practice: entry.is_practice,
  }
}

// A phone has no room for the columns' headings, so there each number has its noun.
view Cell(row: Line, field: Str, on.choose) {
  match field {
    "day" => {
      <button id="entry-{row.id}" class="link row-link" on.click={on.choose()}>{row.day}</button>
      if row.is_practice { " " <span class="badge">"Practice"</span> }
    }
    "number" => { <span class="noun">"Bridge "</span> "{row.number}" }
    "goat" => "{row.goat}"
    "outcome" => "{row.outcome}"
    "crossings" => <Count count={row.crossings} one="crossing" many="crossings"/>
    "paid" => <Coins count={row.paid}/>
    else => <Count count={row.hints} one="hint" many="hints"/>
  }
}

view Count(count: Int, one: Str, many: Str) {
  "{count}" <span class="noun">" {if count == 1 { one } else { many }}"</span>
}

view Streaks() {
  <section class="streaks">
    <h3 class="eyebrow">"Days won in a row"</h3>
    <dl>
      <div><dt>"Streak"</dt><dd>"{streak.current(clerk.book, today.date)}"</dd></div>
      <div><dt>"Longest"</dt><dd>"{streak.longest(clerk.book, today.date)}"</dd></div>
    </dl>
  </section>
}

view Bests() {
  <section class="bests">
    <h3 class="eyebrow">"Bests"</h3>
    <dl>
      for goat in Goat.all {
        <div>
          <dt>{goat.title}</dt>
          if clerk.book.best(goat) is some(best) {
            <dd><Coins count={best.paid}/></dd>
            <dd><small>"Bridge {best.number}"</small></dd>
            <dd><small>{best.hints.with_noun("hint", "hints")}</small></dd>
          } else {
            <dd><small>"No best yet"</small></dd>
          }
        </div>
      }
    </dl>
  </section>
}

view PastGame(entry: Entry, on.back) {
  live game = entry.replay()

  <section class="past-game">
    <button class="link" on.click={on.back()}>"Back to all games"</button>
    <h3 tabindex="-1" autofocus>
      "Bridge {entry.number}, {entry.day}"
      if entry.is_practice { " " <span class="badge">"Practice"</span> }
    </h3>
    <p>
      "{entry.goat.title}. {entry.outcome.title}, with "
      "{entry.words.size.with_noun("crossing", "crossings")}, "
      "{entry.paid.with_noun("coin", "coins")} paid and {entry.hints.with_noun("hint", "hints")}."
    </p>
    if @game.words.size < entry.words.size {
      <p class="book-warning">
        "This version of the page can’t show all its words. Try reloading."
      </p>
    }
    <Ledger game={@game} has_hindsight={false}/>
  </section>
}
