// What a candidate can be told has happened to their result.
pub table News | headline: Str {
  first_result | "Your result is out"
  corrected    | "The answer key has been corrected"
  amended      | "Your answer sheet has been amended"
  declined     | "A recheck that you requested has been declined"
}

// What a release has to tell one sheet's candidate, if anything. This decides who's given a new
// result, who's mailed, and how many the chief is told that the release goes to.
pub table news_for(is_first: Bool, is_amended: Bool, corrects_key: Bool) -> News? {
  true | _    | _    => :first_result
  _    | true | _    => :amended
  _    | _    | true => :corrected
  _    | _    | _    => none
}
