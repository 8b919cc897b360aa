/* One leaf for each trainee's page, with a corner turned down. */
.leaves { display: flex; flex-wrap: wrap; gap: .35rem }
.leaves span {
  width: 1.4rem;
  height: 1.9rem;
  background: rgb(255 255 255 / .2);
  clip-path: polygon(0 0, 65% 0, 100% 26%, 100% 100%, 0 100%);
}
.leaves .ready { background: #fdf8ec }
.banner .row { --gap: 1.25rem }
