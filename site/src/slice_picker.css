.picker { position: absolute; inset: 0; user-select: none; touch-action: manipulation }

button { position: absolute; aspect-ratio: 1; height: auto; min-width: 0; min-height: 0; padding: 0; border-radius: 50% }
button::after { content: ""; position: absolute; inset: 12%; border-radius: 50% }
button.could-end::after { border: 2px dashed var(--knife) }
button:focus-visible { outline: 3px solid var(--knife); outline-offset: -3px }

@media (hover: hover) {
  button:hover::after { background: #0d6b6622 }
}
