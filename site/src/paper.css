.paper {
  position: relative; display: flex; flex-direction: column; align-items: center; justify-content: center;
  width: 100%; padding: 0; container-type: inline-size; aspect-ratio: 4 / 5; border-radius: 3px; background: var(--paper); color: #6b6557;
  box-shadow: 0 0 0 1px #0000001a, 0 2px 6px #0000001f;
}

/* The pushpin. */
.paper::before {
  content: ""; position: absolute; z-index: 1; top: -0.35rem; left: calc(50% - 0.4rem); width: 0.8rem; height: 0.8rem;
  border-radius: 50%; background: radial-gradient(circle at 35% 30%, #f59a86, #c23b22 65%); box-shadow: 0 2px 2px #00000055;
}

.big-number { font: italic 600 min(40cqw, 4rem) / 1 var(--font-heading); color: var(--pencil) }
button.paper { cursor: zoom-in }
.paper img { position: absolute; inset: 4%; width: 92%; height: 92%; object-fit: contain }

.enlarged { margin: auto; width: min(60rem, 100vw - 1rem); max-width: none }
.enlarged header { display: flex; align-items: center; justify-content: space-between }
.frame { height: min(75dvh, 50rem); border-radius: 3px; background: var(--paper) }

/* Where cards stack on a phone, a sketch has to leave room for what's under it. */
@media (max-width: 40rem) {
  :global(.question) > .paper, :global(.outcome) > .paper { aspect-ratio: 5 / 4 }
  :global(.question) > .blank, :global(.outcome) > .blank { aspect-ratio: 3 / 1 }
}
