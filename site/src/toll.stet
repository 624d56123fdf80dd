// Every toll that the troll knows. When two would have earned the same, he takes the higher row.
import ./habit { Habit, Sighting }

pub type Rate = Int where 1 <= it <= 5

// A toll charges its rate for each sighting of its habit. Rarer habits have higher rates, so that
// the troll goes after what this player leans on, and not after what all of English does.
pub table Toll     | title: Str           | rate: Rate | wording: Str                           | habit: Habit {
  doubles          | "Echo Tax"           | 4          | "each double letter"                   | :double_letter
  final_e          | "Silent E Surcharge" | 3          | "ends in E"                            | :ending("e")
  opening_pair     | "Clatter Charge"     | 3          | "starts with two consonants"           | :shape_starting("CC")
  closing_pair     | "Thud Duty"          | 2          | "ends in two consonants"               | :shape_ending("CC")
  opening_vowel    | "Open Mouth Levy"    | 3          | "starts with a vowel"                  | :shape_starting("V")
  vowel_pair       | "Yodel Duty"         | 3          | "each pair of vowels in a row"         | :shape_anywhere("VV")
  three_consonants | "Gravel Tax"         | 3          | "each three consonants in a row"       | :shape_anywhere("CCC")
  final_s          | "Herd Rate"          | 3          | "ends in S"                            | :ending("s")
  final_ed         | "Back Taxes"         | 4          | "ends in ED"                           | :ending("ed")
  final_ing        | "Running Costs"      | 5          | "ends in ING"                          | :ending("ing")
  final_er         | "Trade License"      | 4          | "ends in ER"                           | :ending("er")
  final_y          | "Tail Tax"           | 3          | "ends in Y"                            | :ending("y")
  final_t          | "Tut Tariff"         | 3          | "ends in T"                            | :ending("t")
  final_vowel      | "Opera Ticket"       | 4          | "ends in A, I, O or U"                 | :ending("a i o u")
  opening_s        | "Snake Permit"       | 3          | "starts with S"                        | :starting("s")
  opening_late     | "Latecomer’s Fine"   | 3          | "starts with T, U, V, W, X, Y or Z"    | :starting("t u v w x y z")
  opening_early    | "Early Bird Fee"     | 2          | "starts with A, B, C or D"             | :starting("a b c d")
  three_letters    | "Stub Fee"           | 4          | "has exactly three letters"            | :length(3)
  four_letters     | "Four-Letter Fine"   | 3          | "has exactly four letters"             | :length(4)
  five_letters     | "High Five Fee"      | 3          | "has exactly five letters"             | :length(5)
  six_letters      | "Half-Dozen Duty"    | 3          | "has exactly six letters"              | :length(6)
  long_load        | "Long Load Levy"     | 2          | "each letter after the seventh"        | :letters_after(7)
  lone_vowel       | "Hermit Tax"         | 2          | "has just one vowel"                   | :lone_vowel
  seesaw           | "Seesaw Surcharge"   | 3          | "alternates vowels and consonants"     | :seesaw
  bookends         | "Round Trip Fare"    | 5          | "starts and ends with the same letter" | :bookends
  neighbors        | "ABC Assessment"     | 3          | "each alphabet step, like DE or ST"    | :alphabet_neighbors
  hush             | "Hush Money"         | 4          | "each CH, PH, SH, TH or WH"            | :anywhere("ch ph sh th wh")
  oddities         | "Luxury Tax"         | 3          | "each J, Q, X or Z"                    | :anywhere("j q x z")
  letter_a         | "Baa Tax"            | 2          | "each A"                               | :anywhere("a")
  letter_i         | "Ego Tax"            | 2          | "each I"                               | :anywhere("i")
  letter_o         | "Hole Toll"          | 2          | "each O"                               | :anywhere("o")
  letter_u         | "Horseshoe Duty"     | 2          | "each U"                               | :anywhere("u")
  letter_e         | "E-Toll"             | 1          | "each E"                               | :anywhere("e")
  letter_r         | "Growl Rate"         | 2          | "each R"                               | :anywhere("r")
  letter_l         | "Lullaby Levy"       | 2          | "each L"                               | :anywhere("l")
  letter_n         | "Nanny Goat Fee"     | 2          | "each N"                               | :anywhere("n")
  letter_t         | "Tea Duty"           | 1          | "each T"                               | :anywhere("t")
  letter_g         | "Gargle Charge"      | 2          | "each G"                               | :anywhere("g")
  b_and_p          | "Spit Tax"           | 2          | "each B or P"                          | :anywhere("b p")
  c_and_k          | "Hoof Click Fee"     | 2          | "each C or K"                          | :anywhere("c k")
  f_and_v          | "Draft Duty"         | 2          | "each F or V"                          | :anywhere("f v")
  m_and_w          | "Zigzag Tariff"      | 2          | "each M or W"                          | :anywhere("m w")
}

pub fn Toll.sightings(self, word: Str) -> List<Sighting> { @habit.sightings(word) }

pub fn Toll.charge(self, word: Str) -> Int { @rate * @sightings(word).size }
