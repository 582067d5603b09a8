/* Paper stays light in dark mode, as the drawings on it do. */
.paper {
  position: relative; display: flex; flex-direction: column; align-items: center; justify-content: center;
  aspect-ratio: 4 / 5; border-radius: 3px; background: #fffdf7; color: #6b6557;
  box-shadow: 0 0 0 1px #0000001a, 0 2px 6px #0000001f;
}

/* The pushpin. */
.paper::before {
  content: ""; position: absolute; z-index: 1; top: -0.35rem; left: calc(50% - 0.4rem); width: 0.8rem; height: 0.8rem;
  border-radius: 50%; background: radial-gradient(circle at 35% 30%, #f59a86, #c23b22 65%); box-shadow: 0 2px 2px #00000055;
}

.big-number { font: italic 600 3.5rem / 1 var(--font-heading); color: #2e2b26 }
