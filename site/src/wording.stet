// How the page puts amounts, links and orders into words.
import ./rules/links { Scope }

pub fn money(cents: i128) -> Text { "${with_commas(cents / 100)}.{Int(cents % 100).zero_pad(2)}" }

fn with_commas(number: i128) -> Text {
  if number < 1000 { return "{number}" }
  "{with_commas(number / 1000)},{Int(number % 1000).zero_pad(3)}"
}

expect money(5) == "$0.05" and money(100_200_340) == "$1,002,003.40"

pub fn machines(scope: Scope) -> Text {
  match scope {
    :all_models => "All machines"
    :only([]) => "No machines"
    :only(models) => "Only {models.join(", ")}"
  }
}

pub fn unlisted(number: Str, model: Str) -> Text {
  "{number} isn't in the {model}'s manual, and replaces nothing that is. Check that it fits."
}
