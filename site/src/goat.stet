// The three Billy Goats Gruff. The bigger the goat, the less he thinks he needs to bring.
pub table Goat | title: Str     | coins: Size | motto: Str {
  little       | "Little Gruff" | 100         | "Mother packed the purse."
  middle       | "Middle Gruff" | 70          | "Has to watch his words."
  great        | "Great Gruff"  | 45          | "Too proud to carry change."
}
