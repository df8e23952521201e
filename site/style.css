@import "stet/look";

/* The build works out the page's colors from this one. */
@palette { color: #b4532a; gray: warm }

:root {
  --radius: 0.75rem;
  --font-heading: "Iowan Old Style", Charter, Georgia, "Liberation Serif", serif;
}

.brand { font-family: var(--font-heading); font-size: 1.25rem }

/* The colors that a card can have. White text can be read on each. */
.color-teal { --card-color: #0f7b78 }
.color-sky { --card-color: #2470b8 }
.color-violet { --card-color: #7351b8 }
.color-rose { --card-color: #bf3d76 }
.color-tomato { --card-color: #c8402b }
.color-honey { --card-color: #a06a00 }
.color-leaf { --card-color: #477d2a }
.color-slate { --card-color: #4d5b70 }

.sign-in { width: 100%; max-width: 24rem; margin-inline: auto }
.signed-out { visibility: hidden }
.sign-in-again { width: 26rem; border: 0; background: none; box-shadow: none }
.sign-in-again[open] { display: grid; gap: 1rem }
.sign-in-again > .row { order: -1 }
.sign-in-again::backdrop { background: var(--background) }
fieldset[name=code] { display: contents }

.dog-name { display: inline-flex; align-items: center; gap: 0.625rem; vertical-align: middle }
h1, .dog-name, dialog p { overflow-wrap: anywhere }

@media print {
  html, body { background: white }
}
