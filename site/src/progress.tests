import ./helpers { january, lavish_words, saved_game, thrifty_words }

fn occasion(token: Str, day: Int = 9) -> Occasion {
  Occasion { now: january(day).start_of_day(), today: january(day), token }
}

fn listed(progress: Progress) -> List<Text> {
  progress.waiting.map(it => "{it.day} {it.outcome.name} {it.words.size} {it.paid} {it.hints}")
}

test "a save from before there was a book still reads" {
  save = Save { ..saved_game(thrifty_words, count: 5), hinted_crossings: [1] }
  expect json.decode<Progress>(json.encode(save)) == Progress(save)
}

test "the move that ends a game enters it, and nothing enters it again" {
  (words, goat, count, line) = each(
    (thrifty_words, Goat.little, 20, "2027-01-09 across 20 16 0"),
    (lavish_words, Goat.great, 9, "2027-01-09 stranded 9 45 0"),
  )
  var progress = Progress(saved_game(words, count: count - 2, goat: goat))
  progress.advance(
    saved_game(words, count: count - 1, goat: goat).restore(),
    Book([]),
    occasion("a"),
  )
  expect progress.waiting.is_empty()
  progress.advance(saved_game(words, goat: goat).restore(), Book([]), occasion("b"))
  expect listed(progress) == [line]
  progress.catch_up(Book(progress.waiting), occasion("c", day: 10))
  progress.start(9, goat, Book(progress.waiting), occasion("d", day: 11))
  expect listed(progress) == [line]
}

test "a new game enters the old one as given up, if it had made a crossing" {
  count = each(0, 3)
  var progress = Progress(Save { ..saved_game(lavish_words, count: count), hinted_crossings: [0] })
  progress.start(10, :great, Book([]), occasion("a"))
  expect progress.save.value == Save { number: 10, goat: :great }
  expect listed(progress).join("") == if count == 0 { "" } else { "2027-01-09 given_up 3 8 1" }
}

test "the same words played again are another game, and practice" {
  var progress = Progress(saved_game(thrifty_words))
  progress.start(9, :little, Book([]), occasion("a"))
  progress.advance(saved_game(thrifty_words).restore(), Book(progress.waiting), occasion("b"))
  expect Book(progress.waiting).entries.map(it => it.is_practice) == [false, true]
}

test "two tabs that end one game at once give it the same id" {
  var one = Progress(saved_game(thrifty_words, count: 19)), other = copy one
  one.advance(saved_game(thrifty_words).restore(), Book([]), occasion("a"))
  other.start(10, :little, Book([]), occasion("b"))
  expect Book(one.waiting + other.waiting).entries.size == 1
}

test "a game that's played on after it was entered leaves that entry alone" {
  var lost = Progress(saved_game(thrifty_words, count: 19)), recovered = copy lost
  lost.start(10, :little, Book([]), occasion("a"))
  recovered.advance(saved_game(thrifty_words).restore(), Book(lost.waiting), occasion("b"))
  book = Book(recovered.waiting + lost.waiting)
  expect book.entries.map(it => (it.outcome, it.is_practice))
    == [(:given_up, false), (:across, true)]
}

test "two tabs that each make a first crossing are playing two games" {
  var one = Progress { ..Progress(saved_game("")), id: each(none, some("9-a")) }, other = copy one
  one.advance(saved_game("are").restore(), Book([]), occasion("b"))
  other.advance(saved_game("are").restore(), Book([]), occasion("c"))
  expect one.game_id(Book([])) != other.game_id(Book([]))
}

test "a game that another tab has entered is only entered again if it has crossings of its own" {
  (words, count) = each(("are", 1), ("are acts", 1), ("are stone", 2), ("are acts bind", 2))
  var one = Progress { ..Progress(saved_game("are acts")), id: "9-a" }
  var other = Progress { ..Progress(saved_game(words)), id: "9-a" }
  one.start(10, :little, Book([]), occasion("b"))
  other.start(10, :little, Book(one.waiting), occasion("c"))
  expect Book(one.waiting + other.waiting).entries.size == count
}

test "a game that's found isn't entered if it's under way, or was cut short" {
  var progress = Progress(
    each(
      saved_game(thrifty_words, count: 19),
      Save { ..saved_game(""), has_turned_back: true },
      Save { ..saved_game("are acts zorbing"), has_turned_back: true },
    )
  )
  progress.catch_up(Book([]), occasion("a"))
  expect progress.waiting.is_empty()
}
