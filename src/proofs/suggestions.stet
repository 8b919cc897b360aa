// For privacy.stet: all that suggestions take from someone else's note is whether it counts, and
// they take nothing from one about the writer.
part of suggestions

pub proof fn are_the_same(
  one: State,
  other: State,
  key: NoteKey,
  voyage_id: Str,
  crew: [Shipmate],
  writer: Shipmate,
) {
  require state.differ_only_at(one, other, key) and key.2 != writer.id
  require any it in crew { it.id == writer.id }
  require key.0 != voyage_id
    or key.1 == writer.id
    or counted_notes.is_counted(one, key) == counted_notes.is_counted(other, key)

  claim identical(
    for_writer(one, voyage_id, crew, writer),
    for_writer(other, voyage_id, crew, writer),
  )

  unwritten =
    crew.filter(it => it.id != writer.id and not one.notes.has((voyage_id, it.id, writer.id)))
  prove every it in unwritten {
    identical(
      candidate(one, voyage_id, crew, it, writer),
      candidate(other, voyage_id, crew, it, writer),
    )
  } by {
    candidate_is_the_same(one, other, key, voyage_id, crew, it, writer)
  }

  prove identical(
    candidates(one, voyage_id, crew, writer),
    candidates(other, voyage_id, crew, writer),
  )
}

proof fn candidate_is_the_same(
  one: State,
  other: State,
  key: NoteKey,
  voyage_id: Str,
  crew: [Shipmate],
  shipmate: Shipmate,
  writer: Shipmate,
) {
  require state.differ_only_at(one, other, key)
  require crew.has(shipmate) and any it in crew { it.id == writer.id }
  require key.0 != voyage_id
    or key.1 != shipmate.id
    or counted_notes.is_counted(one, key) == counted_notes.is_counted(other, key)

  claim identical(
    candidate(one, voyage_id, crew, shipmate, writer),
    candidate(other, voyage_id, crew, shipmate, writer),
  )

  filter_same(
    crew,
    it => counted_notes.is_counted(one, (voyage_id, shipmate.id, it.id)),
    it => counted_notes.is_counted(other, (voyage_id, shipmate.id, it.id)),
  )
}
