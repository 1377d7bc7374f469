@import "stet/look";

@palette { color: #b81e4b; gray: warm }

:root {
  --radius: 0.75rem;
  --font-size: 1rem;
  --font-heading: "Iowan Old Style", "Palatino Linotype", Georgia, "DejaVu Serif", serif;
  --background: light-dark(#fffaf1, #1c1514);
  --tray: light-dark(#e9f1ee, #26302e);
  --tray-rim: light-dark(#c9dcd6, #3a4a46);
  --tray-spot: light-dark(#b5cdc6, #4b5e59);
  --knife: #0d6b66;
}

.brand { font-family: var(--font-heading) }
.account { text-decoration: none }

.sign-in { width: 100%; max-width: 24rem; margin-inline: auto }
.signed-out { visibility: hidden }
.sign-in-again { width: 26rem; border: 0; background: none; box-shadow: none }
.sign-in-again[open] { display: grid; gap: 1rem }
.sign-in-again > .row { order: -1 }
.sign-in-again::backdrop { background: var(--background) }
fieldset[name=code] { display: contents }

.filling-raspberry { --jam: #c81d4e }
.filling-blueberry { --jam: #5546a8 }
.filling-marmalade { --jam: #e2620e }
.filling-chocolate { --jam: #6b3a22 }
.filling-pistachio { --jam: #6c9a35 }

.halves {
  display: grid;
  grid-template-columns: repeat(auto-fit, minmax(min(20rem, 100%), 1fr));
  gap: 1.5rem 3rem;
  align-items: start;
}

.welcome { max-width: 56rem }
.welcome > hgroup { text-align: center; margin-block: 1rem }
.welcome > hgroup h1 { font-size: clamp(2rem, 7vw, 3.25rem); color: var(--primary-text) }
.welcome > hgroup p { font-size: 1.125rem; margin-inline: auto }
.welcome .sign-in { max-width: none }

.example { display: grid; gap: 0.75rem; margin: 0; max-width: 32rem }
.example figcaption { color: var(--muted-foreground) }

.rules { display: grid; gap: 1.25rem; padding-inline-start: 1.75rem }
.rules li::marker { font: 700 1.15rem var(--font-heading); color: var(--primary-text) }
.rules h2 { margin-block-end: 0.25rem }
