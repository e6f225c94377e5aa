@import "stet/look";

@palette { color: #1f5fbf; gray: cool }

:root {
  --font-size: 14px;
  --night: #0e1d33;

  /* These differ in lightness as well as hue, and a removed unit is also drawn hollow. */
  --kept: #35c295;
  --moved: #ffd166;
  --removed: #ff7b7b;
  --bought: #6aa5ff;
}

/* Whatever shows a fate or a class takes its color from --tone. */
[data-tone="kept"] { --tone: var(--kept) }
[data-tone="moved"] { --tone: var(--moved) }
[data-tone="removed"] { --tone: var(--removed) }
[data-tone="bought"] { --tone: var(--bought) }
[data-tone="first"] { --tone: #f2a65a }
[data-tone="business"] { --tone: #b79cff }
[data-tone="premium"] { --tone: #f58fc0 }
[data-tone="economy"] { --tone: #6fd0e8 }
[data-tone="fixture"] { --tone: #a5b4c9 }

.swatch {
  display: inline-block;
  flex: none;
  width: 0.75em;
  height: 0.75em;
  border-radius: 3px;
  background: var(--tone);
  print-color-adjust: exact;
}

/* A toast can name a survey's serial, which can be of any length. */
.toast { overflow-wrap: anywhere }
.toast button { flex: none }

/* On a phone such a button shows only its icon, and keeps its words for screen readers. */
@media (max-width: 44rem) {
  .wide-label { position: absolute; width: 1px; height: 1px; overflow: hidden; clip-path: inset(50%) }
}
