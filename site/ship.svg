<svg xmlns="http://www.w3.org/2000/svg" viewBox="0 0 360 260" fill="#fdf8ec">
  <defs>
    <path id="sails" d="M-15 0h30q6 11 3 21q-18-5-36 0q6-10 3-21zM-20 25h40q8 15 4 29q-24-6-48 0q8-14 4-29zM-26 58h52q9 18 4 35q-30-7-60 0q9-17 4-35zM-32 97h64q10 20 3 41q-35-9-70 0q10-21 3-41z"/>
  </defs>
  <path d="M96 58V204M164 22V206M236 40V204M270 200l74-24M236 48l104 129M46 190l50 2" fill="none" stroke="#e6c67f" stroke-width="2"/>
  <use href="#sails" transform="translate(164 40) scale(1 1.08)"/>
  <use href="#sails" transform="translate(236 56) scale(.94 .96)"/>
  <path d="M93 112l-33 -14q-14 42-14 88l47 2zM93 66l-31 29l31 12zM268 96l64 76q-26 0-44 8q2-46-20-84zM272 126q14 28 10 58l-10 3q6-30 0-61z"/>
  <path d="M164 22l30 5l-30 6z" fill="#f2c230"/>
  <path d="M52 196q110 16 234-2q-10 20-30 34H74q-16-12-22-32z" fill="#e6c67f"/>
  <path d="M10 232q14-9 28 0t28 0t28 0t28 0t28 0t28 0t28 0t28 0t28 0t28 0t28 0t28 0M52 247q14-9 28 0t28 0t28 0t28 0t28 0t28 0t28 0t28 0t28 0" fill="none" stroke="#8fb4e3" stroke-width="2.5" stroke-linecap="round"/>
</svg>
