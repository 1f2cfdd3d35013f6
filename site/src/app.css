main, aside { display: grid; grid-template-columns: minmax(0, 1fr); gap: 1rem; align-items: start }

@media screen and (width >= 64rem) {
  main { grid-template-columns: minmax(0, 1fr) 22rem }
}
