import ../../share/gaps

// What a trainee in the fore watch still needs, given their writers' watches.
fn needs(watches: [Text]) -> Text {
  describe(gaps.of("fore", watches.map(watch => some(copy watch))))
}

expect needs([]) == "3 notes, from their watch and another"
expect needs(["fore"]) == "2 notes, one from another watch"
expect needs(["main"]) == "2 notes, one from their own watch"
expect needs(["fore", "main"]) == "1 note from anyone"
expect needs(["main", "mizzen"]) == "1 note from their own watch"
expect needs(["fore", "fore", "fore", "fore"]) == "1 note from another watch"
expect needs(["main", "fore", "main"]) == "Ready"
