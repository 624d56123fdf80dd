import ./helpers { lavish_words, saved_game, thrifty_words }

test "twenty crossings get the goat across" {
  expect saved_game(thrifty_words, count: 19).restore().ending() is none
  journey = saved_game(thrifty_words).restore()
  expect journey.ending() == :across and journey.game.purse == 84
}

test "the last coin can be spent, and a goat who can't pay for any word is stranded" {
  var journey = saved_game(lavish_words, count: 8, goat: :great).restore()
  expect journey.game.purse == 3 and journey.ending() is none
  expect journey.cross("blame") fails Refusal.too_dear
  journey.cross("clam")
  expect journey.game.purse == 0 and journey.ending() == :stranded
}

test "an empty purse isn't the end while there's a free word" {
  words = "reflex comets intros footstools kiddos successors"
  journey = saved_game(words, goat: :great).restore()
  expect journey.game.purse == 0 and journey.ending() is none
  expect journey.game.refusal("ace") is none
}

test "a goat isn't stranded while just one long word is left to him" {
  words = """
    rare shut spiny lies wired run ague lift macho owned daubs often gusto verso works howitzer
    hacksaws dependably
    """
  journey = saved_game(words, goat: :great).restore()
  expect dictionary.words.filter(word => journey.game.refusal(word) is none) == ["helplessly"]
  expect journey.ending() is none
}

test "a goat who has turned back can't cross" {
  var journey = saved_game("").restore()
  journey.turn_back()
  expect journey.ending() == :turned_back
  expect journey.cross("are") fails Refusal.game_over
}

test "the magpie helps at three crossings, and asking twice counts once" {
  var journey = saved_game("").restore()
  for at, word in ["are", "acts", "bind", "gals"] {
    expect not journey.has_hint()
    journey.ask_magpie()
    journey.ask_magpie()
    expect journey.has_hint() == (at < 3)
    expect journey.hints_left() == max(0, 2 - at)
    journey.cross(word)
  }
}

test "a journey comes back as it was saved" {
  save = Save {
    ..saved_game(thrifty_words, count: 5),
    hinted_crossings: [1],
    has_turned_back: true,
  }

  expect save.restore().save() == save
}

test "a save that was tampered with keeps only the crossings before its first bad word" {
  journey = Save { ..saved_game("are xyzzy bind"), hinted_crossings: [0, 1, 2, 3] }.restore()
  expect journey.game.words == ["are"] and journey.hints_left() == 0
}

test "the words after a refused one aren't played, even those that would fit" {
  expect saved_game("are acts bind").restore().game.words.size == 3
  refused = each("xyzzy", "stxx", "rest", "STOP")
  expect saved_game("rest {refused} acts bind").restore().game.words == ["rest"]
}
