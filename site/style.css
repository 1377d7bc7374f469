@import "stet/look";

@palette { color: #b81e4b; gray: warm }

:root {
  --radius: 0.75rem;
  --font-size: 1rem;
  --font-heading: "Iowan Old Style", "Palatino Linotype", Georgia, "DejaVu Serif", serif;
  --background: light-dark(#fffaf1, #1c1514);
  --tray: light-dark(#e9f1ee, #26302e);
  --tray-rim: light-dark(#c9dcd6, #3a4a46);
  --tray-spot: light-dark(#b5cdc6, #4b5e59);
  --sponge-tint: light-dark(#fdefc9, #3a2c18);
  --knife: #0d6b66;
}

.brand { font-family: var(--font-heading) }
.account { text-decoration: none }

.sign-in { width: 100%; max-width: 24rem; margin-inline: auto }
.signed-out { visibility: hidden }
.sign-in-again { width: 26rem; border: 0; background: none; box-shadow: none }
.sign-in-again[open] { display: grid; gap: 1rem }
.sign-in-again > .row { order: -1 }
.sign-in-again::backdrop { background: var(--background) }
fieldset[name=code] { display: contents }

.filling-raspberry { --jam: #c81d4e }
.filling-blueberry { --jam: #5546a8 }
.filling-marmalade { --jam: #e2620e }
.filling-chocolate { --jam: #6b3a22 }
.filling-pistachio { --jam: #6c9a35 }

.halves {
  display: grid;
  grid-template-columns: repeat(auto-fit, minmax(min(20rem, 100%), 1fr));
  gap: 1.5rem 3rem;
  align-items: start;
}

.welcome { max-width: 56rem }
.welcome > hgroup { text-align: center; margin-block: 1rem }
.welcome > hgroup h1 { font-size: clamp(2rem, 7vw, 3.25rem); color: var(--primary-text) }
.welcome > hgroup p { font-size: 1.125rem; margin-inline: auto }
.welcome .sign-in { max-width: none }

.example { display: grid; gap: 0.75rem; margin: 0; max-width: 32rem }
.example figcaption { color: var(--muted-foreground) }

.rules { display: grid; gap: 1.25rem; padding-inline-start: 1.75rem }
.rules li::marker { font: 700 1.15rem var(--font-heading); color: var(--primary-text) }
.rules h2 { margin-block-end: 0.25rem }

h2, h3 { font-family: var(--font-heading) }
.flow > section { border-color: var(--border) }
h1, h2, .card { overflow-wrap: anywhere }

.token { background: var(--seat); color: #fff }
.seat-0 { --seat: #b81e4b }
.seat-1 { --seat: #1f62b0 }
.seat-2 { --seat: #2f7a3a }
.seat-3 { --seat: #a85400 }
.seat-4 { --seat: #7440b0 }
.seat-5 { --seat: #0d7480 }
.seat-6 { --seat: #6b4a36 }
.seat-7 { --seat: #55606e }

.slice {
  display: inline-flex;
  align-items: center;
  gap: 0.3em;
  padding: 0.1em 0.6em;
  border-radius: 1em;
  background: var(--knife);
  color: #fff;
  font: 700 0.9em/1.5 var(--font-heading);
}

.league { max-width: 52rem }
