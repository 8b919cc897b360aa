.hoist {
  --red: #c8372d; --blue: #2b6cc4; --yellow: #f2c230; --white: #fffdf7; --black: #1b1d22;
  display: flex;
  gap: .35rem;
  width: fit-content;
  max-width: 100%;
  padding-inline: .75rem;
  border-top: 2px solid #b0905c;
  filter: drop-shadow(0 0 1px rgb(110 110 110 / .8));
  print-color-adjust: exact;
}
.hoist:empty { display: none }
span { width: 2.25rem; min-width: 0; aspect-ratio: 1; align-self: start }

.flag-a, .flag-b { clip-path: polygon(0 0, 100% 0, 75% 50%, 100% 100%, 0 100%) }
.flag-a { background: linear-gradient(90deg, var(--white) 50%, var(--blue) 0) }
.flag-b { background: var(--red) }
.flag-c { background: linear-gradient(var(--blue) 20%, var(--white) 0 40%, var(--red) 0 60%, var(--white) 0 80%, var(--blue) 0) }
.flag-d { background: linear-gradient(var(--yellow) 20%, var(--blue) 0 80%, var(--yellow) 0) }
.flag-e { background: linear-gradient(var(--blue) 50%, var(--red) 0) }
.flag-g { background: linear-gradient(90deg, var(--yellow) 50%, var(--blue) 0) 0 0 / 33.4% 100% }
.flag-h { background: linear-gradient(90deg, var(--white) 50%, var(--red) 0) }
.flag-i { background: radial-gradient(circle, var(--black) 35%, var(--yellow) 38%) }
.flag-j { background: linear-gradient(var(--blue) 33%, var(--white) 0 67%, var(--blue) 0) }
.flag-k { background: linear-gradient(90deg, var(--yellow) 50%, var(--blue) 0) }
.flag-l { background: repeating-conic-gradient(var(--black) 0 25%, var(--yellow) 0 50%) }
.flag-n { background: repeating-conic-gradient(var(--white) 0 25%, var(--blue) 0 50%) 0 0 / 50% 50% }
.flag-o { background: linear-gradient(45deg, var(--yellow) 50%, var(--red) 0) }
.flag-q { background: var(--yellow) }
.flag-t { background: linear-gradient(90deg, var(--red) 33%, var(--white) 0 67%, var(--blue) 0) }
.flag-u { background: repeating-conic-gradient(var(--white) 0 25%, var(--red) 0 50%) }
.flag-y { background: repeating-linear-gradient(135deg, var(--yellow) 0 10%, var(--red) 0 20%) }
.flag-z { background: conic-gradient(from -45deg, var(--yellow) 25%, var(--blue) 0 50%, var(--red) 0 75%, var(--black) 0) }

/* A diamond, made by covering the corners. */
.flag-f {
  --corners: var(--white) 25%, transparent 0 75%, var(--white) 0;
  background: linear-gradient(45deg, var(--corners)), linear-gradient(-45deg, var(--corners)), var(--red);
}

/* Squares within squares. */
.flag-p { background: linear-gradient(var(--white) 0 0) center / 36% 36% no-repeat, var(--blue) }
.flag-s { background: linear-gradient(var(--blue) 0 0) center / 36% 36% no-repeat, var(--white) }
.flag-w {
  background:
    linear-gradient(var(--red) 0 0) center / 28% 28% no-repeat,
    linear-gradient(var(--white) 0 0) center / 64% 64% no-repeat,
    var(--blue);
}

/* Crosses, upright or from corner to corner. */
.flag-m, .flag-r, .flag-v, .flag-x {
  --bar: transparent 42%, var(--cross) 0 58%, transparent 0;
  background: linear-gradient(var(--turn), var(--bar)), linear-gradient(calc(var(--turn) + 90deg), var(--bar)), var(--field);
}
.flag-m { --turn: 45deg; --cross: var(--white); --field: var(--blue) }
.flag-r { --turn: 0deg; --cross: var(--yellow); --field: var(--red) }
.flag-v { --turn: 45deg; --cross: var(--red); --field: var(--white) }
.flag-x { --turn: 0deg; --cross: var(--blue); --field: var(--white) }
