.welcome { max-width: 56rem }
.welcome > hgroup { text-align: center; margin-block: 1rem }
.welcome > hgroup h1 { font-size: clamp(2rem, 7vw, 3.25rem); color: var(--primary-text) }
.welcome > hgroup p { font-size: 1.125rem; margin-inline: auto }
.welcome :global(.sign-in) { max-width: none }
