/* The theme, and what several views share. A view's own rules are beside it in src/. */
@import "stet/look";

@palette { color: #b81e4b; gray: warm }

:root {
  --radius: 0.75rem;
  --font-size: 1rem;
  --font-heading: "Iowan Old Style", "Palatino Linotype", Georgia, "DejaVu Serif", serif;
  --background: light-dark(#fffaf1, #1c1514);
  --tray: light-dark(#e9f1ee, #26302e);
  --tray-rim: light-dark(#c9dcd6, #3a4a46);
  --tray-spot: light-dark(#b5cdc6, #4b5e59);
  --sponge-tint: light-dark(#fdefc9, #3a2c18);
  --knife: #0d6b66;
}

h2, h3 { font-family: var(--font-heading) }
.flow > section { border-color: var(--border) }
h1, h2, .card { overflow-wrap: anywhere }

.filling-raspberry { --jam: #c81d4e }
.filling-blueberry { --jam: #5546a8 }
.filling-marmalade { --jam: #e2620e }
.filling-chocolate { --jam: #6b3a22 }
.filling-pistachio { --jam: #6c9a35 }

.halves {
  display: grid;
  grid-template-columns: repeat(auto-fit, minmax(min(20rem, 100%), 1fr));
  gap: 1.5rem 3rem;
  align-items: start;
}

.example { display: grid; gap: 0.75rem; margin: 0; max-width: 32rem }

.slice {
  display: inline-flex;
  align-items: center;
  gap: 0.3em;
  padding: 0.1em 0.6em;
  border-radius: 1em;
  background: var(--knife);
  color: #fff;
  font: 700 0.9em/1.5 var(--font-heading);
}
