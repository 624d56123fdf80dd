// What to tell the player about the word that they're typing.
import ./bill
import ./dictionary
import ./game { Game, Refusal }

pub type Verdict = blank | not_letters | refused(Refusal) | ready

pub fn tidy(typed: Str) -> Text { typed.trim().lower_ascii() }

pub fn judge(game: Game, word: Str) -> Verdict {
  if word.is_empty() { return :blank }
  if not word.bytes.all(letter => letter is 'a'..='z') { return :not_letters }
  if game.refusal(word) is some(reason) { :refused(reason) } else { :ready }
}

pub fn explain(game: Game, word: Str) -> Text {
  match judge(game, word) {
    :blank => "Type a word. You’ll see the bill before you pay."
    :not_letters => "One word, please, in the letters A to Z."
    :refused(:game_over) => "The bridge is closed."
    :refused(:missing_letters) => "It still needs {missing_letters(game, word).join(" and ")}."
    :refused(:unknown_word) if word.size < dictionary.shortest => "It needs three letters or more."
    :refused(:unknown_word) => "That isn’t in the troll’s dictionary."
    :refused(:already_played) => "You’ve played that one already."
    :refused(:too_dear) => {
      shortfall = bill.price(game.posted, word) - game.purse
      "You’re {shortfall.with_noun("coin", "coins")} short for that one."
    }
    :ready => "The troll will take that."
  }
}

fn missing_letters(game: Game, word: Str) -> List<Text> {
  demand = game.demand() else return []
  demand.letters().filter(letter => not word.has(letter)).map(capital)
}

pub fn capital(letter: u8) -> Text { "{Char(letter)}".upper_ascii() }
