@import "stet/look";

@palette { color: #3159b8; gray: warm; buttons: ink }

:root {
  --font-size: 14px;
  --font-heading: "Iowan Old Style", "Palatino Linotype", Charter, Georgia, "Liberation Serif", serif;
  --desk: light-dark(#f6f3ec, #171614);
  --paper: light-dark(#fffefb, #242220);
  --rule: light-dark(#e6e1d6, #38352f);
  --alarm: light-dark(#b92d20, #ff9385);
  --caution: light-dark(#8a5600, #f0bd62);
  --calm: light-dark(#1f7049, #79d3a2);
}

body { background: var(--desk); }

/* Each assignment has a hue, from which these shades follow. */
[data-color] {
  --ink: light-dark(oklch(0.52 0.135 var(--hue)), oklch(0.76 0.115 var(--hue)));
  --tint: light-dark(oklch(0.82 0.085 var(--hue)), oklch(0.5 0.085 var(--hue)));
  --wash: light-dark(oklch(0.96 0.028 var(--hue)), oklch(0.31 0.04 var(--hue)));
  --deep: light-dark(oklch(0.38 0.1 var(--hue)), oklch(0.9 0.06 var(--hue)));
}
[data-color="blue"] { --hue: 258; }
[data-color="green"] { --hue: 150; }
[data-color="amber"] { --hue: 58; }
[data-color="violet"] { --hue: 303; }
[data-color="teal"] { --hue: 205; }
[data-color="pink"] { --hue: 355; }

h1, h2 { font-family: var(--font-heading); }

dialog h2 { outline: none; font-size: 1.35rem; overflow-wrap: anywhere; }
dialog footer { display: flex; flex-wrap: wrap; justify-content: end; gap: 0.4rem; }
dialog footer .apart { margin-right: auto; color: var(--alarm); }
dialog .pair { display: grid; grid-template-columns: repeat(2, minmax(0, 1fr)); align-items: end; gap: 1rem; }
