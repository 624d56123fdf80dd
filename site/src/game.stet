// One goat's day at the bridge. Only `cross` changes the words, the tolls and the purse.
import ./bill { Charge }
import ./bridge { Demand, crossing_count }
import ./dictionary
import ./goat { Goat }
import ./toll { Toll }
import ./troll { Prospect }

pub type Refusal = game_over | missing_letters | unknown_word | already_played | too_dear

// Crossing i was made with words[i] and cost paid[i], and then the troll added posted[i].
pub type Game {
  pub readonly number: bridge.Number,
  pub readonly goat: Goat,
  pub readonly demands: List<Demand>,
  pub readonly words: List<Text> = [],
  pub readonly paid: List<Int> = [],
  pub readonly posted: List<Toll> = [],
  pub readonly purse: Int,
}
  claim @words.size == @paid.size == @posted.size
  claim @words.size <= crossing_count and @demands.size == crossing_count

  // Everyone on a bridge gets the same letters.
  claim @demands == bridge.demands(@number)

  // Every word is a built-in one, has its crossing's two letters, and is played once.
  claim every i in 0..@words.size {
    dictionary.words.has(@words[i])
      and @demands[i].is_met_by(@words[i])
      and not @words[..i].has(@words[i])
  }

  // A crossing pays exactly the tolls that were posted before it.
  claim every i in 0..@words.size { @paid[i] == bill.owed(@posted[..i], @words[i]) }

  // Each toll was the unused one that would have earned the most from the words until then,
  // and the first listed of any that tied.
  claim every i in 0..@words.size {
    troll.is_best_unused(@posted[i], @posted[..i], @words[..i + 1])
  }

  // The troll never runs out of tolls.
  claim any toll in Toll.all { not @posted.has(toll) }

  // There's one purse, which loses only what was paid and is never overdrawn.
  claim @purse == @goat.coins - @paid.sum() and @purse >= 0

pub fn Game.new(number: bridge.Number, goat: Goat) -> Game {
  claim result.number == number and result.goat == goat and result.words.is_empty()

  Game { number, goat, demands: bridge.demands(number), purse: goat.coins }
}

// Returns none once the last crossing is made.
pub fn Game.demand(self) -> Demand? { @demands.get(@words.size) }

// What the word would be charged at the next crossing.
pub fn Game.quote(self, word: Str) -> List<Charge> {
  claim bill.is_whole(result, @posted, word)

  bill.itemize(@posted, word)
}

// How the troll would rank his unused tolls if this word were played next.
pub fn Game.forecast(self, word: Str) -> List<Prospect> {
  claim result.is_empty() == Toll.all.all(toll => @posted.has(toll))
  claim if result.first() is some(top) { troll.is_best_unused(top.toll, @posted, @words + [word]) }

  troll.prospects(@posted, @words + [word])
}

// What a past crossing was charged.
pub fn Game.receipt(self, crossing: Int) -> List<Charge> {
  require 0 <= crossing < @words.size
  claim bill.is_whole(result, @posted[..crossing], @words[crossing])
  claim result.sum(charge => charge.coins) == @paid[crossing]

  bill.itemize(@posted[..crossing], @words[crossing])
}

// Whether the word can be played at the next crossing.
pub spec fn Game.allows(self, word: Str) -> Bool {
  @words.size < crossing_count
    and @demands[@words.size].is_met_by(word)
    and dictionary.words.has(word)
    and not @words.has(word)
    and bill.owed(@posted, word) <= @purse
}

pub fn Game.refusal(self, word: Str) -> Refusal? {
  claim (result is none) == @allows(word)

  // The reason that's given is a true one.
  claim match result {
    some(:game_over) => @words.size == crossing_count
    some(:missing_letters) =>
      @words.size < crossing_count and not @demands[@words.size].is_met_by(word)
    some(:unknown_word) => not dictionary.words.has(word)
    some(:already_played) => @words.has(word)
    some(:too_dear) => dictionary.words.has(word) and bill.owed(@posted, word) > @purse
    none => true
  }

  demand = @demand() else return :game_over
  if not demand.is_met_by(word) { return :missing_letters }
  if not dictionary.has(word) { return :unknown_word }
  if @words.has(word) { return :already_played }
  if bill.price(@posted, word) > @purse { return :too_dear }
  none
}

pub fn Game.cross(edit self, word: Str) {
  spec was = old self
  claim succeeds == was.allows(word)
  claim if fails { identical(self, was) }

  // The goat pays what he was quoted, and the first crossing is free.
  claim if succeeds {
    was.purse - @purse == was.quote(word).sum(charge => charge.coins)
  }

  claim if was.words.is_empty() { @purse == @goat.coins }

  // The toll that goes up is the one that the notebook foretold.
  claim if succeeds { @posted.last() == was.forecast(word).first()?.toll }

  // A new toll never reaches back, and no toll comes down.
  claim if succeeds {
    @words == was.words + [word]
      and @paid[..was.paid.size] == was.paid
      and @posted[..was.posted.size] == was.posted
  }

  claim @goat == was.goat and @number == was.number and @demands == was.demands

  if @refusal(word) is some(reason) { fail reason }
  coins = bill.price(@posted, word)
  @purse -= coins
  @paid.push(coins)
  @words.push(word)
  @posted.push(troll.choose(@posted, @words) else never)
  proof troll.some_toll_is_unused(@posted)
  proof troll.only_one_is_best(was.posted, @words)
}

// A replay of a game is allowed each word in turn, and ends up as the same game.
pub proof fn replay_keeps_up(replay: Game, played: Game) {
  require replay.number == played.number, replay.goat == played.goat
  require replay.words.is_prefix_of(played.words)
  claim if played.words.get(replay.words.size) is some(next) {
    replay.allows(next)
  } else {
    replay == played
  }

  made = replay.words.size
  replays_alike(replay, played, made)
  prove replay.posted == played.posted[..made] and replay.paid == played.paid[..made]
  if made < played.words.size {
    prove every coins in played.paid { coins >= 0 }
    prove played.paid[..made + 1].sum() <= played.paid.sum()
    prove played.paid[made] <= replay.purse
  }
}

// The same words bring on the same tolls and cost the same, however each game goes on from there.
proof fn replays_alike(one: Game, other: Game, count: Int) {
  require 0 <= count <= one.words.size, count <= other.words.size
  require one.words[..count] == other.words[..count]
  claim one.posted[..count] == other.posted[..count] and one.paid[..count] == other.paid[..count]

  if count > 0 {
    replays_alike(one, other, count - 1)
    troll.only_one_is_best(one.posted[..count - 1], one.words[..count])
  }
}
