// A meaning's ends, and then its left and right edges.
fn outer_words(meaning: Str) -> Text {
  context = Context([], Glossary.empty(), "", Cuts.empty())
  one = Reading("xq", meaning, :glossary)
  edges = Side.all.filter_map(side => context.edge(one, side))
  "{context.ends(one).join(" ")}|{edges.join(" ")}"
}

test outer_words {
  "date of birth" => "date birth|date birth"
  "ZIP code"      => "code|zip code"
  "not paid"      => "paid|not paid"
  "after"         => "|after after"
  "tier 2"        => "tier|tier 2"
}
