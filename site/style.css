@import "stet/look";

@palette { color: #ffb52e; gray: warm }

:root {
  --font-size: 14px;
  --spacing: 3.5px;
  --font-heading: "Iowan Old Style", "Palatino Linotype", Georgia, serif;
  --kitchen: #15100e;
  --stove: #211916;
  --well: #0e0b0c;
  --seam: #3a2d27;
  --cream: #fff3d6;
  --ember: #ff8a3c;
  --gas: #6fd3ff;
  --late: #ff6b6b;
}

html, body { background: var(--kitchen) }
