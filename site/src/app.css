main, aside { display: grid; grid-template-columns: minmax(0, 1fr); gap: 1rem; align-items: start }

@media screen and (width >= 64rem) {
  main { grid-template-columns: minmax(0, 1fr) clamp(19rem, 27vw, 23rem) }

  /* The verdicts stay in sight down a long statement. */
  aside { position: sticky; top: 1rem }
}
