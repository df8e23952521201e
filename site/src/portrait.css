.portrait { display: block; flex: none; width: var(--portrait-size, 2.25rem); aspect-ratio: 1 }

.coat-golden { --fur: #e6b064; --ear: #c4873a; --muzzle: #f9e4bd; --mark: #a86c2a }
.coat-cream { --fur: #f1dfbc; --ear: #d9bd8c; --muzzle: #fffaf0; --mark: #c09a5e }
.coat-red { --fur: #c9713b; --ear: #9c4e22; --muzzle: #f6dcc0; --mark: #7d3a16 }
.coat-chocolate { --fur: #85573c; --ear: #5c3925; --muzzle: #c9a080; --mark: #e3c5a5 }
.coat-gray { --fur: #a3a9b1; --ear: #6f7680; --muzzle: #eceef1; --mark: #585e68 }
.coat-black { --fur: #45434c; --ear: #2a292f; --muzzle: #8d8993; --mark: #c58a4e }
.coat-white { --fur: #fff; --ear: #cfc8bd; --muzzle: #f1ece4; --mark: #57525a }

.backdrop { fill: color-mix(in srgb, var(--card-color) 26%, white) }
.bandana { fill: var(--card-color) }
.fur { fill: var(--fur) }
.ear { fill: var(--ear) }
.muzzle { fill: var(--muzzle) }
.mark { fill: var(--mark) }
.blaze { fill: #fffaf2 }
.coat-white .blaze { fill: var(--ear) }
.tongue { fill: #ee8f9a }
.ink { fill: #201a1c }
.eye { fill: #201a1c; stroke: #fff6; stroke-width: 1 }
.mouth { fill: var(--muzzle); stroke: #201a1c; stroke-width: 1.5; stroke-linecap: round }
