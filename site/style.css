@import "stet/look";

@palette { color: #2f7a45; gray: warm }

:root {
  --radius: 0.7rem;
  --font-heading: "Iowan Old Style", Palatino, "Palatino Linotype", Georgia, serif;
}

html, body { background: var(--paper) }

/* Each villager has a color, which their ring, their nameplate and their basket's tag all share. */
.of-squirrel { --own: #c2510f }
.of-owl { --own: #7048b5 }
.of-sloth { --own: #1a6fb5 }
.of-frog { --own: #23803a }
.of-mouse { --own: #c92f6c }

/* The forest is seen by day, or by moonlight on a device that's in dark mode. */
:root {
  --paper: #f7f1de;
  --bark: #c2a582;
  --sky-top: #bfe3e0;
  --sky-bottom: #fdf1cf;
  --sun: #fffbe8;
  --far: #dfe9bf;
  --near: #c6dcaa;
  --back-leaves: #6fa55e;
  --front-leaves: #3a7443;
  --wall: #dfb277;
  --window: #6b4528;
  --planks: #c98d4e;
  --ink: #3d2c1e;
  --glow: 0%;
}

@media (prefers-color-scheme: dark) {
  :root {
    --paper: #131c1e;
    --card: #1a2729;
    --bark: #62525a;
    --sky-top: #1b2547;
    --sky-bottom: #5a5683;
    --sun: #d9d8e8;
    --far: #384465;
    --near: #2b3c55;
    --back-leaves: #24504a;
    --front-leaves: #183b38;
    --wall: #94704f;
    --window: #ffd98a;
    --planks: #b0804f;
    --ink: #f0e4cc;
    --glow: 45%;
  }
}
