expect flags_for("Zoë") == [:z, :o, :e]
expect flags_for("D'Ar-cy") == [:d, :a, :r, :c, :y]
expect flags_for("明").is_empty()
expect flags_for("Oluwafunmilayomi").size == 12
