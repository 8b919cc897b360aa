// What a page still lacks. It needs notes from three different people, including someone in the
// trainee's own watch and someone outside it.

const least_notes = 3

pub data Gaps { notes: Int, own_watch: Bool, other_watch: Bool }

// `writers_watches` has the watch of each person who has written for the page.
pub fn of(watch_id: Text?, writers_watches: [Text?]) -> Gaps {
  Gaps {
    notes: max(0, least_notes - writers_watches.size),
    own_watch: not writers_watches.any(it => it == watch_id),
    other_watch: not writers_watches.any(it => it != watch_id),
  }
}

pub fn Gaps.is_empty(self) -> Bool { @notes == 0 and not @own_watch and not @other_watch }

// The fewest that would complete the page. One with three still needs another if they're all from
// one side.
pub fn Gaps.notes_needed(self) -> Int {
  max(@notes, if @is_empty() { 0 } else { 1 })
}

// What the page would lack once one more person had written for it.
pub fn Gaps.after_note(self, is_watchmate: Bool) -> Gaps {
  Gaps {
    notes: max(@notes, 1) - 1,
    own_watch: @own_watch and not is_watchmate,
    other_watch: @other_watch and is_watchmate,
  }
}
