.agenda { display: grid; grid-template-columns: 8rem minmax(0, 1fr); gap: 1.75rem 1rem; align-items: start }
h2 { margin: 0; padding-top: 1.25rem; font-size: .9375rem }
h2 span { display: block; font-size: .875rem; font-weight: 400 }
ul { display: grid; grid-template-columns: minmax(0, 1fr); gap: .75rem; margin: 0; padding: 0 }

.shift { --gap: .75rem; position: relative; margin: 0 }
.shift:hover, .shift:focus-within { border-color: var(--primary) }
.top { flex-wrap: nowrap; align-items: start; justify-content: space-between }
.top + p { margin-top: .125rem }
.part-of { display: inline-block }
.mine { color: var(--primary-text); font-weight: 500 }

/* The title's link covers the whole card. */
h3 { font-size: 1rem; overflow-wrap: anywhere }
h3 a { color: inherit; text-decoration: none }
h3 a::after { content: ""; position: absolute; inset: 0; z-index: 1 }

@media (width < 48rem) {
  .agenda { grid-template-columns: minmax(0, 1fr); gap: .5rem }
  h2:first-child { padding-top: 0 }
  h2 span { display: inline }
}
