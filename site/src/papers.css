.papers { display: flex; flex-wrap: wrap; gap: 1rem; filter: drop-shadow(0 2px 3px #3b271255) }

/* Laid paper, folded in three and torn along the bottom. */
figure {
  flex: 1 1 21rem;
  margin: 0;
  padding: 0.8rem 1.4rem 0.4rem;
  background:
    linear-gradient(90deg, #0000 31%, #6b44230f 33.3%, #ffffff10 33.4%, #0000 36% 64%, #6b44230f 66.6%, #ffffff10 66.7%, #0000 69%),
    repeating-linear-gradient(#0000 0 3px, #6b442308 3px 4px),
    radial-gradient(ellipse at 50% 40%, #0000 50%, #a9742f30),
    light-dark(#f7ebcd, #3d3323);
  color: light-dark(#3b2712, #eddfbf);
  font-family: var(--serif);
  container-type: inline-size;
  clip-path: polygon(
    0 0, 100% 0,
    100% 95%, 96% 93%, 90% 97%, 87% 93%, 85% 93%, 79% 98%, 75% 93%, 72% 98%,
    68% 96%, 65% 93%, 61% 95%, 59% 100%, 55% 96%, 52% 95%, 48% 96%, 44% 93%,
    40% 100%, 34% 98%, 31% 95%, 28% 97%, 24% 93%, 20% 93%, 16% 98%, 12% 98%,
    9% 97%, 3% 98%, 0 97%
  );
}

figcaption { margin: 0; color: inherit; font: 0.75rem var(--font-sans); opacity: 0.8 }

.dateline { margin: 0.3rem 0 0.4rem; font-size: clamp(1.35rem, 6.4cqi, 2.6rem); font-style: italic; line-height: 1.25; text-align: right }
.dateline small { color: var(--ink); font-size: max(0.45em, 0.8rem); white-space: nowrap }
.dateline sup { font-size: 0.6em; line-height: 0 }
.word { white-space: nowrap }

.smudge { position: relative; color: var(--ink, inherit); isolation: isolate }

.smudge::before {
  content: "";
  position: absolute;
  inset: 0 -0.25em 0 -0.1em;
  z-index: -1;
  border-radius: 60% 40% 55% 45% / 45% 60% 40% 55%;
  background: light-dark(#6b44234d, #000000a0);
  filter: blur(0.09em);
  transform: skew(-12deg, -3deg);
}

.body {
  height: 2.9rem;
  margin: 0;
  overflow: hidden;
  font-size: 1.1rem;
  font-style: italic;
  line-height: 1.35;
  mask-image: linear-gradient(#0009, #0000);
}

@media (max-width: 56rem) {
  .papers { grid-area: 2 / 1 }
}
