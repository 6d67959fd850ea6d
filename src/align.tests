fn steps(before: Str, after: Str) -> List<Step> {
  align(before.words().map(word => copy word), after.words().map(word => copy word))
}

expect steps("", "").is_empty()
expect steps("a goat", "a goat") == [:keep("a"), :keep("goat")]
expect steps("a goat", "a llama") == [:keep("a"), :replace("goat", "llama")]
expect steps("a goat", "a wet goat") == [:keep("a"), :insert("wet"), :keep("goat")]
expect steps("a wet goat", "a goat") == [:keep("a"), :delete("wet"), :keep("goat")]

// Comparing these place by place would count four replacements.
expect steps("a b c d", "b c d e")
  == [:delete("a"), :keep("b"), :keep("c"), :keep("d"), :insert("e")]

// Two replacements would be as few, but "pickle" has plainly survived.
expect steps("big pickle", "pickle jar") == [:delete("big"), :keep("pickle"), :insert("jar")]

// Keeping "c" would take four edits, and the fewest edits come first.
expect steps("a b c", "c d e") == [:replace("a", "c"), :replace("b", "d"), :replace("c", "e")]

expect steps("very", "very very") == [:keep("very"), :insert("very")]
expect steps("very very", "very") == [:keep("very"), :delete("very")]

// Of two words that are swapped, the one that came first is kept.
expect steps("the big soggy goat", "the soggy big goat")
  == [:keep("the"), :insert("soggy"), :keep("big"), :delete("soggy"), :keep("goat")]
