// The three grades of surveyor, and how the job differs for each.

// The game is lost at `mistake_limit` wrong accusations, and `last_mistake` is that in words.
pub table Grade | mistake_limit: Int | last_mistake: Str | meaning: Str {
  apprentice    | 5                  | "fifth"           | "Plain fakes, and stars to guide you"
  journeyman    | 3                  | "third"           | "Some fakes may be near misses"
  master        | 2                  | "second"          | "Every fake only just breaks its custom"
}
