// A word spelled in the flags of the International Code of Signals, as a ship would hoist it. The
// flags are drawn in signal_flags.css.
import unicode

type Flag =
  | a
  | b
  | c
  | d
  | e
  | f
  | g
  | h
  | i
  | j
  | k
  | l
  | m
  | n
  | o
  | p
  | q
  | r
  | s
  | t
  | u
  | v
  | w
  | x
  | y
  | z

// More than this wouldn't fit across a phone.
const most_flags = 12

// An accent is dropped, and so is any character that has no flag.
fn flags_for(word: Str) -> List<Flag> {
  var flags = List<Flag>()
  for letter in unicode.nfd(unicode.lower(word)).chars {
    if Flag.from_name("{letter}") is some(flag) { flags.push(flag) }
  }

  flags.truncate(most_flags)
  flags
}

pub view SignalFlags(word: Str) {
  <div class="hoist" aria-hidden="true" title="“{word}” in signal flags">
    for position, flag in flags_for(word) key position { <span class="flag-{flag.name}"></span> }
  </div>
}
