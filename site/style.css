@import "stet/look";

@palette { color: #d23a28 }

/* Everything is red on black, since any other light would spoil her night vision. */
:root, .dark {
  color-scheme: dark;
  --glow: var(--dimmer, 1);
  --bright: rgb(calc(255 * var(--glow)) calc(72 * var(--glow)) calc(52 * var(--glow)));
  --ink: rgb(calc(238 * var(--glow)) calc(54 * var(--glow)) calc(38 * var(--glow)));
  --soft: rgb(calc(204 * var(--glow)) calc(46 * var(--glow)) calc(32 * var(--glow)));
  --faint: rgb(calc(128 * var(--glow)) calc(24 * var(--glow)) calc(16 * var(--glow)));
  --line: rgb(calc(66 * var(--glow)) calc(11 * var(--glow)) calc(7 * var(--glow)));
  --wash: rgb(calc(34 * var(--glow)) calc(5 * var(--glow)) calc(3 * var(--glow)));
  --sky: rgb(calc(15 * var(--glow)) 1 1);
  --black: #000;

  --background: var(--black);
  --sidebar: var(--black);
  --card: var(--sky);
  --popover: var(--sky);
  --muted: var(--sky);
  --secondary: var(--wash);
  --accent: var(--wash);
  --selected: var(--wash);
  --foreground: var(--ink);
  --muted-foreground: var(--soft);
  --primary-text: var(--bright);
  --primary: var(--line);
  --primary-hover: color-mix(in srgb, var(--line) 75%, var(--faint));
  --primary-foreground: var(--bright);
  --destructive: var(--bright);
  --destructive-soft: var(--wash);
  --success: var(--ink);
  --warning: var(--bright);
  --input: var(--faint);
  --input-foreground: var(--black);
  --ring: var(--soft);
  --ring-foreground: var(--black);
  --border: var(--line);

  --font-heading: "Iowan Old Style", "Palatino Linotype", Palatino, Georgia, serif;
  --radius: 10px;
  accent-color: var(--soft);
  caret-color: var(--bright);
  scrollbar-color: var(--faint) var(--black);
  -webkit-tap-highlight-color: transparent;
}

:root:has(.glow-dim) { --dimmer: .7 }
:root:has(.glow-dimmest) { --dimmer: .45 }

::selection { color: var(--black); background: var(--soft) }

h1, h2, h3, p, figure { margin: 0 }
h1, h2, h3 { font-family: var(--font-heading); font-weight: 400; color: var(--bright) }

button[aria-pressed=true] { color: var(--bright); background: var(--line); box-shadow: inset 0 0 0 1px var(--soft) }
button.primary { border: 1px solid var(--soft) }

main { max-width: 84rem; margin: 0 auto; padding: 1.25rem 1.5rem 3rem }

.eyebrow { font-size: .8rem; letter-spacing: .09em; text-transform: uppercase; color: var(--soft) }

.news { padding: .6rem .85rem; border-left: 3px solid var(--ink); background: var(--wash); color: var(--bright) }
.news:empty { display: none }

/* These marks are in several drawings. */
svg .star { fill: var(--soft) }
svg .star.corner { fill: var(--bright); stroke: var(--sky); stroke-width: 26; paint-order: stroke }
svg text { text-anchor: middle; dominant-baseline: central; fill: var(--soft) }
svg .cloud { fill: var(--faint); fill-opacity: .4; stroke: var(--soft); stroke-dasharray: 1 5; stroke-linecap: round; vector-effect: non-scaling-stroke }

@media (max-width: 36rem) {
  main { padding: .75rem .9rem 2rem }
}
