part of pages_left

// For privacy.stet: all that the number takes from a note is whether it counts, and it takes
// nothing from one about the writer.
pub proof fn is_the_same(
  one: State,
  other: State,
  key: NoteKey,
  voyage_id: Str,
  crew: [Shipmate],
  writer_id: Str,
) {
  require state.differ_only_at(one, other, key)
  require key.0 != voyage_id
    or key.1 == writer_id
    or counted_notes.is_counted(one, key) == counted_notes.is_counted(other, key)

  claim for_writer(one, voyage_id, crew, writer_id) == for_writer(other, voyage_id, crew, writer_id)

  prove every about in crew {
    about.id == writer_id
      or needs_notes(one, voyage_id, crew, about) == needs_notes(other, voyage_id, crew, about)
  }
}

// A page that's complete enough to open has enough notes.
pub proof fn full_page_has_enough(db: State, voyage_id: Str, crew: [Shipmate], about: Shipmate) {
  require readiness.is_full_page(db, voyage_id, about.id)
  require roster.is_as_saved(db, voyage_id, about)
  require every it in crew { roster.is_as_saved(db, voyage_id, it) }
  require every id: Text {
    readiness.watch(db, voyage_id, id) is none or any it in crew { it.id == id }
  }

  claim has_enough(db, voyage_id, crew, about)
}
