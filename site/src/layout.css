.brand { font-family: var(--font-heading) }
.account { text-decoration: none }
.signed-out { visibility: hidden }
