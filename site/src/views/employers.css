h2 { margin: 0 }
li > div { flex: 1; min-width: 0; overflow-wrap: anywhere }
ul:empty { display: none }
