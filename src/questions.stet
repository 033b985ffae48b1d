// The questions that every party has to answer.
pub type Answer = yes | no

// A party that gives the other answer is told the advice, and is asked again.
pub table Question | safe_answer: Answer | wording: Str                                     | advice: Str {
  packed           | :yes                | "Did you pack all these bags yourselves?"        | "Please see an agent."
  others           | :no                 | "Are you carrying anything for someone else?"    | "Please see an agent."
  dangerous        | :no                 | "Do the bags hold spare batteries, fuel or gas?" | "Please take them out."
}
