@import "stet/look";

@palette { color: #f2a65a; gray: warm }

:root {
  --radius: 12px;
  --font-heading: "Iowan Old Style", "Palatino Linotype", Palatino, Georgia, "Liberation Serif", serif;
  --night: #160e18;
  --panel: #271a29;
  --edge: #4a3446;
  --cream: #fbf1e0;
  --dim: #c4afb4;
  --ink: #24141f;
  --fits: #74eba5;
  --clash: #ff6673;
}

body { background: var(--night); color: var(--cream) }

/* Whatever belongs to a player takes its color from one of these. */
.by-clarinet { --player: #82cbff }
.by-horn { --player: #ffd466 }
.by-cello { --player: #cfaaff }
.by-miso { --player: #f7a256 }
.by-pepper { --player: #aeb8cc }

.stage { display: block; width: 100%; border-radius: 18px; user-select: none }
