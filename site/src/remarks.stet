// What the troll says.
import ./game { Game }
import ./journey { Ending }
import ./toll { Toll }

pub data Remark { aside: Text, point: Text }

pub fn remark(game: Game, ending: Ending?) -> Remark {
  if ending is some(how) { return farewell(game, how) }
  toll = game.posted.last() else return Remark {
    aside: "Who’s that trip-trapping over my bridge?",
    point: "It’ll cost you a word, goat. The first one is free.",
  }

  Remark { aside: "{evidence(toll, game.words)}{quip(toll)}", point: "New toll: {terms(toll)}." }
}

fn farewell(game: Game, ending: Ending) -> Remark {
  match ending {
    :across => Remark {
      aside: "Twenty crossings, and only {(game.goat.coins - game.purse).with_noun("coin", "coins")} for me?",
      point: "Be off with you. I’m saving that last sign for your brother.",
    }
    :stranded => Remark {
      aside: "I’ve been through my whole dictionary.",
      point: "There isn’t one word left that you can afford.",
    }
    :turned_back => Remark { aside: "Lost for words?", point: "Mind the step. No refunds." }
  }
}

// Quotes the latest two words that would have paid the toll.
fn evidence(toll: Toll, words: [Text]) -> Text {
  guilty = words.filter(word => toll.charge(word) > 0)
  if guilty.is_empty() { return "" }
  "{guilty.last_items(2).map(word => word.upper_ascii()).join(", ")}… "
}

fn terms(toll: Toll) -> Text {
  link = if toll.wording.starts_with("each") { "for" } else { "if a word" }
  "{toll.rate.with_noun("coin", "coins")} {link} {toll.wording}"
}

table quip(toll: Toll) -> Str {
  :doubles          => "Must you say every letter twice?"
  :final_e          => "An E on the end, riding for nothing."
  :opening_pair     => "Such a clatter on the way in."
  :closing_pair     => "You do come down with a thud."
  :opening_vowel    => "In you walk with your mouth wide open."
  :vowel_pair       => "No yodeling on my bridge."
  :three_consonants => "It’s like listening to you chew gravel."
  :final_s          => "One of a thing is never enough for you."
  :final_ed         => "Living in the past, are we?"
  :final_ing        => "Always doing, going, bleating."
  :final_er         => "That sounds like a trade. Have you a license?"
  :final_y          => "I see that little tail wagging."
  :final_t          => "Tut, tut, tut."
  :final_vowel      => "This is a bridge, not the opera."
  :opening_s        => "Is that a goat or a snake?"
  :opening_late     => "Skulking at the back of the dictionary."
  :opening_early    => "Never read past the first few pages, eh?"
  :three_letters    => "Call that a word? It’s a stub."
  :four_letters     => "Such language, and from a kid."
  :five_letters     => "Five letters. I counted on my fingers."
  :six_letters      => "You buy them by the half dozen."
  :long_load        => "That load is too long for these stones."
  :lone_vowel       => "One poor vowel, doing all the work."
  :seesaw           => "Up, down, up, down. I feel seasick."
  :bookends         => "You end up just where you began."
  :neighbors        => "Reciting the alphabet, are we?"
  :hush             => "Don’t you shush me."
  :oddities         => "A goat who can afford those can afford this."
  :letter_a         => "Baa, baa, baa. It’s all I hear."
  :letter_i         => "It’s always I, I, I with you."
  :letter_o         => "You’re wearing holes in my bridge."
  :letter_u         => "Horseshoes? On a goat?"
  :letter_e         => "Did you think that E was too common to tax?"
  :letter_r         => "I’ll do the growling here."
  :letter_l         => "La, la, la. You’re putting me to sleep."
  :letter_n         => "You sound just like your nanny."
  :letter_t         => "You take a lot of T."
  :letter_g         => "Go and gargle in someone else’s river."
  :b_and_p          => "Say it, don’t spray it."
  :c_and_k          => "Click, clack, all day long."
  :f_and_v          => "You’re letting in a draft."
  :m_and_w          => "All those zigzags make me dizzy."
}
