// For privacy.stet: a page depends only on the approved notes about its trainee.
part of pages

proof fn filter_map_same<T: Exact, U: Exact>(xs: [T], f: fn(T) -> U?, g: fn(T) -> U?) {
  require every x in xs { identical(f(x), g(x)) }
  claim identical(xs.filter_map(f), xs.filter_map(g))
}

pub proof fn page_is_the_same(
  one: State,
  other: State,
  key: NoteKey,
  user: User,
  voyage_id: Str,
  trainee: Shipmate,
) {
  require state.differ_only_at(one, other, key)
  require key.0 != voyage_id
    or key.1 != trainee.id
    or not (one.is_approved(key) or other.is_approved(key))

  claim identical(page(one, user, voyage_id, trainee), page(other, user, voyage_id, trainee))

  readiness.writers_are_the_same(one, other, key, voyage_id, trainee.id)
  filter_map_same(
    readiness.writers_for(one, voyage_id, trainee.id),
    writer_id => signed_note(one, user, (voyage_id, trainee.id, writer_id)),
    writer_id => signed_note(other, user, (voyage_id, trainee.id, writer_id)),
  )
}
