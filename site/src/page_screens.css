.tools { justify-content: center }
@media screen { .sheets { display: grid; gap: 2rem } }

.sealed { display: grid; gap: 1.25rem; justify-items: center; padding: clamp(2rem, 10vw, 5rem) 1.5rem; text-align: center }
.sealed > * { margin-block: 0 }
.sealed p { max-width: 32rem }
.seal {
  display: grid;
  place-items: center;
  width: 5.5rem;
  height: 5.5rem;
  border-radius: 48% 52% 50% 47%;
  background: radial-gradient(circle, #b5372c 56%, #86241c 59%, #a82f25 66%);
  box-shadow: 0 .2rem .5rem rgb(0 0 0 / .3);
  color: #f6d9c9;
}
.seal :global(svg) { width: 2.4rem; height: 2.4rem }
