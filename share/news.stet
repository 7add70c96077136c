// What a candidate can be told has happened to their result.
pub table News | headline: Str {
  first_result | "Your result is out"
  corrected    | "The answer key has been corrected"
  amended      | "Your answer sheet has been amended"
  declined     | "A recheck that you requested has been declined"
}
