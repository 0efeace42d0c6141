@import "stet/look";

@palette { color: #a6f04a; gray: cool }

body { background: #0b0d1f; }
.stage { position: relative; width: min(100vw, 100dvh); aspect-ratio: 1; }
.stage canvas { position: absolute; inset: 0; width: 100%; height: 100%; }
