import ../../share/gaps

// What the officer is told of a trainee in the fore watch, given the watches of the writers who
// would remain.
fn told(watches: [Text]) -> Text {
  shortfall(gaps.of("fore", watches.map(watch => some(copy watch))))
}

expect told([]) == "have no notes at all"
expect told(["fore"]) == "be two notes short, and lack a note from another watch"
expect told(["fore", "main"]) == "be one note short"
expect told(["main", "mizzen"]) == "be one note short, and lack a note from their own watch"
expect told(["fore", "fore", "fore"]) == "lack a note from another watch"
