// For privacy.stet: a page's writers depend only on which notes about its trainee are approved.
part of readiness

pub proof fn writers_are_the_same(
  one: State,
  other: State,
  key: NoteKey,
  voyage_id: Str,
  about_id: Str,
) {
  require state.differ_only_at(one, other, key)
  require key.0 != voyage_id or key.1 != about_id or one.is_approved(key) == other.is_approved(key)

  claim identical(writers_for(one, voyage_id, about_id), writers_for(other, voyage_id, about_id))

  filter_same(
    trainee_ids(one, voyage_id),
    id => id != about_id and one.is_approved((voyage_id, about_id, id)),
    id => id != about_id and other.is_approved((voyage_id, about_id, id)),
  )
}
