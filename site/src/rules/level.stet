// How hard a game is. A deal is the same at both levels.

pub table Level | label: Str {
  novice        | "Novice"
  master        | "Master"
}
