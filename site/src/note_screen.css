.columns { --gap: 2rem; align-items: start }
label.words { font-size: 1.35rem; font-weight: normal }
textarea { min-height: 13rem }
.count { justify-self: end; margin-top: -.5rem }
aside ul { display: grid; gap: .6rem; padding-inline-start: 1.1rem; list-style: disc }
aside li::marker { color: var(--brass) }
