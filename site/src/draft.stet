// What to tell the player about the word that they're typing.
import ./bill { Charge }
import ./dictionary
import ./game { Game, Refusal }

pub type Verdict = blank | not_letters | too_long | refused(Refusal) | ready

pub fn tidy(typed: Str) -> Text { typed.trim().lower_ascii() }

pub fn judge(game: Game, word: Str) -> Verdict {
  claim (result == :ready) == game.allows(word)

  // The reason that the page is handed is a true one.
  claim match result {
    :blank => word.is_empty()
    :not_letters => not dictionary.is_letters(word)
    :too_long => word.size > dictionary.longest
    :refused(reason) => game.refusal(word) == reason
    :ready => true
  }

  proof dictionary.holds_only_typable_words(word)
  if word.is_empty() { return :blank }
  if not dictionary.is_letters(word) { return :not_letters }
  if word.size > dictionary.longest { return :too_long }
  if game.refusal(word) is some(reason) { :refused(reason) } else { :ready }
}

// The bill for a word that's being typed, which appears even before it's a word that would do.
pub fn charges(game: Game, word: Str) -> List<Charge> {
  // No word can be paid for until its whole bill is there.
  claim if game.allows(word) { bill.is_whole(result, game.posted, word) }
  claim if game.allows(word) { bill.total(result) == bill.owed(game.posted, word) }

  // A goat who is short of coins for a word is shown why.
  claim if dictionary.words.has(word) { bill.is_whole(result, game.posted, word) }

  proof dictionary.holds_only_typable_words(word)
  if judge(game, word) is :blank | :not_letters | :too_long { [] } else { game.quote(word) }
}

pub fn explain(game: Game, word: Str) -> Text {
  match judge(game, word) {
    :blank => "Type a word. You’ll see the bill before you pay."
    :not_letters => "One word, please, in the letters A to Z."
    :too_long => "It can’t have more than {dictionary.longest} letters."
    :refused(:game_over) => "The bridge is closed."
    :refused(:missing_letters) => "It still needs {missing_letters(game, word).join(" and ")}."
    :refused(:unknown_word) if word.size < dictionary.shortest => "It needs three letters or more."
    :refused(:unknown_word) => "That isn’t in the troll’s dictionary."
    :refused(:already_played) => "You’ve played that one already."
    :refused(:too_dear) => {
      shortfall = bill.price(game.posted, word) - game.purse
      "You’re {shortfall.with_noun("coin", "coins")} short for that one."
    }
    :ready => "The troll will take that."
  }
}

fn missing_letters(game: Game, word: Str) -> List<Text> {
  demand = game.demand() else return []
  demand.letters().filter(letter => not word.has(letter)).map(capital)
}

pub fn capital(letter: u8) -> Text { "{Char(letter)}".upper_ascii() }
