// The three grades of surveyor, and how the job differs for each.

// The game is lost at `mistake_limit` wrong accusations, and `last_mistake` is that in words.
pub table Grade | mistake_limit: Int | last_mistake: Str {
  apprentice    | 5                  | "fifth"
  journeyman    | 3                  | "third"
  master        | 2                  | "second"
}
