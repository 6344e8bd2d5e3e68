fn why_refused(text: Str) -> Text {
  _ = read_set_or_explain(text) catch problem { return problem.message }
  "It was accepted."
}

test why_refused {
  "木\n木"               => "木 is in the set already."
  "林 | beside 木木"     => "林 needs 木, which isn't in the set. Add that first."
  "氵 |||| 水"           => "氵 is linked to 水, which isn't in the set. Add that first."
  "水 |||| 水"           => "水 can't be a variant of itself."
  "士 |||||| 工"         => "士 is paired with 工, which isn't in the set. Add that first."
  "士 |||||| 士"         => "士 can't be paired with itself."
  "木\n林 | beside 木林" => "林 would be inside itself."
  "一\n二 | stack3 一一一\n三 | stack3 二二二\n四 | stack 三三" => "四 would have more than 24 pieces."
  "# Just a comment."    => "That isn't a UTF-8 text with entries in it."
}
